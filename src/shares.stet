// Divides a jointly owned asset among its owners.
import json { Json }
import ./money { Amount, Money }

pub type Parts = Int where it >= 1

// He may own no part of an account that only has his name on it so that he can sign.
pub type HisParts = Int where it >= 0

pub data CoOwner { name: Text, parts: Parts }

// Shares are whole parts and not percentages, so that a third is exact.
pub data Joint { his_parts: HisParts, co_owners: List<CoOwner>, documented: Bool = false }
  where co_owners.size >= 1, "needs at least one co-owner"

pub Joint is Json

// The co-owners' shares are in the order in which the co-owners were listed.
pub data Shares { his: Amount, co_owners: List<Money> }

pub spec fn Joint.all_parts(self) -> Int { @his_parts + @co_owners.sum(owner => owner.parts) }

// Says that `share` is less than a cent away from the exact fraction of `value`.
pub spec fn is_fair(share: Money, value: Money, parts: Int, all_parts: Int) -> Bool {
  -all_parts < share.units * all_parts - value.units * parts < all_parts
}

// An odd cent goes to the owner who lost most by rounding, and in a tie to him.
pub fn Joint.divide(self, value: Amount) -> Shares {
  claim result.his + result.co_owners.sum() == value
  claim result.co_owners.size == @co_owners.size
  claim is_fair(result.his, value, @his_parts, @all_parts())
  claim every at, owner in @co_owners {
    is_fair(result.co_owners[at], value, owner.parts, @all_parts())
  }

  parts: List<Int> = [@his_parts] + @co_owners.map(owner => owner.parts)
  shares = value.split_by_weights(parts) else panic("a co-owner has at least one part")
  Shares { his: shares[0], co_owners: shares[1..] }
}

// Returns the same owners with one part each.
pub fn Joint.with_equal_parts(self) -> Joint {
  claim result.his_parts == 1 and result.all_parts() == 1 + @co_owners.size
  claim result.co_owners.size == @co_owners.size

  Joint { ..self, his_parts: 1, co_owners: @co_owners.map(owner => CoOwner { ..owner, parts: 1 }) }
}
