// The local rules, as a family enters them.
import json { Json }
import ./bands { MeansTest }
import ./exemptions { Exemption }
import ./family { Asset, AssetKind, Setting }
import ./gifts { GiftRules }
import ./shares { Joint, Shares }
import ./money { Amount }

pub data SettingRules { means_test: MeansTest, exemptions: List<Exemption> }

pub data Rules {
  name: Text,
  gifts: GiftRules,
  equal_shares_unless_documented: List<AssetKind> = [],
  home_care: SettingRules,
  residential_care: SettingRules,
}

pub Rules is Json

// An asset, divided among its owners.
pub data Stake {
  asset: Asset,
  owners: Joint?,  // with the parts that the rules accept, which may not be the stated ones
  shares: Shares,
}

// Returns what his share would be if the asset's ownership were documented.
internal fn Stake.documented_share(self) -> Amount {
  stated = @asset.joint else return @shares.his
  stated.divide(@asset.value).his
}

pub fn Rules.of_setting(self, setting: Setting) -> read SettingRules {
  match setting {
    :home_care => @home_care
    :residential_care => @residential_care
  }
}

// Says that the shares add up, and that each owner has the fraction that the rules accept.
pub spec fn Rules.is_divided(self, stake: Stake) -> Bool {
  value = stake.asset.value
  shares = stake.shares
  stated = stake.asset.joint
    else return stake.owners is none and shares.his == value and shares.co_owners.size == 0
  accepted = stake.owners else return false
  is_believed = stated.documented or not @equal_shares_unless_documented.has(stake.asset.kind)
  (if is_believed { accepted == stated } else { accepted.is_equal_split_of(stated) })
    and accepted.is_divided(value, shares)
}

pub fn Rules.stake(self, asset: Asset) -> Stake {
  claim result.asset == asset and @is_divided(result)

  stated = asset.joint
    else return Stake { asset, owners: none, shares: Shares { his: asset.value, co_owners: [] } }

  is_presumed_equal = @equal_shares_unless_documented.has(asset.kind) and not stated.documented
  owners = if is_presumed_equal { stated.with_equal_parts() } else { stated }
  Stake { asset, owners, shares: owners.divide(asset.value) }
}
