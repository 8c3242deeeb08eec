// What several of the tests share.
import test_tabs { BrowserTab }
import ./carriers { Carrier }
import ./parcel { Carton, Parcel, Zone }
import ./units { Side, Weight }

pub const magpie = Carrier.magpie.standard_card()
pub const jackrabbit = Carrier.jackrabbit.standard_card()
pub const tortoise = Carrier.tortoise.standard_card()

pub fn sized(a: Side, b: Side, c: Side, weight: Weight = 1, zone: Zone = :midway) -> Parcel {
  Parcel { box: Carton(a, b, c), weight, zone }
}

pub const lamp = sized(22.2, 14, 8, weight: 4.2)

pub fn type_parcel(tab: BrowserTab, a: Str, b: Str, c: Str, weight: Str) {
  tab.type("Side A", a)
  tab.type("Side B", b)
  tab.type("Side C", c)
  tab.type("Weight", weight)
}
