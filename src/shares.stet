// Divides a jointly owned asset among its owners.
import json { Json }
import ./money { Amount, Money }

pub type Parts = Int where it >= 1

// He may own no part of an account that only has his name on it so that he can sign.
pub type HisParts = Int where it >= 0

pub data CoOwner { name: Text, parts: Parts }

// Shares are whole parts and not percentages, so that a third is exact.
pub data Joint { his_parts: HisParts, co_owners: List<CoOwner>, documented: Bool = false }
  where co_owners.size >= 1, "needs at least one co-owner"

pub Joint is Json

// The co-owners' shares are in the order in which the co-owners were listed.
pub data Shares { his: Amount, co_owners: List<Money> }

spec fn Joint.all_parts(self) -> Int { @his_parts + @co_owners.sum(owner => owner.parts) }

// Says that `share` is less than a cent away from the exact fraction of `value`.
spec fn is_fair(share: Money, value: Money, parts: Int, all_parts: Int) -> Bool {
  -all_parts < share.units * all_parts - value.units * parts < all_parts
}

// Says that every owner has a fair share, and that the shares add up to the value exactly.
pub spec fn Joint.is_divided(self, value: Amount, shares: Shares) -> Bool {
  shares.his + shares.co_owners.sum() == value
    and is_fair(shares.his, value, @his_parts, @all_parts())
    and shares.co_owners.size == @co_owners.size
    and every at, owner in @co_owners {
      is_fair(shares.co_owners[at], value, owner.parts, @all_parts())
    }
}

// Says that these are the stated owners, in the same order, with one part each.
pub spec fn Joint.is_equal_split_of(self, stated: Joint) -> Bool {
  @his_parts == 1 and @co_owners.size == stated.co_owners.size and every at, owner in @co_owners {
    owner.parts == 1 and owner.name == stated.co_owners[at].name
  }
}

// An odd cent goes to the owner who lost most by rounding, and in a tie to him.
pub fn Joint.divide(self, value: Amount) -> Shares {
  claim @is_divided(value, result)

  // Rounding never leaves a co-owner in debt, or gives the parent more than there is.
  claim result.his <= value and every share in result.co_owners { share >= 0 }

  parts: List<Int> = [@his_parts] + @co_owners.map(owner => owner.parts)
  shares = value.split_by_weights(parts) else panic("a co-owner has at least one part")
  Shares { his: shares[0], co_owners: shares[1..] }
}

// Returns the same owners with one part each.
pub fn Joint.with_equal_parts(self) -> Joint {
  claim result.is_equal_split_of(self) and result.all_parts() == 1 + @co_owners.size

  Joint { ..self, his_parts: 1, co_owners: @co_owners.map(owner => CoOwner { ..owner, parts: 1 }) }
}
