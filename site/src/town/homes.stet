// The houses of Aldermere, a made-up market town: those that buyers have viewed, and some new ones.
import time { Date }
import ../rules/buyers { Reaction, Viewing }
import ../rules/house { Area, Bedrooms, Feature, House, Kind, Price }
import ../rules/needs { Topic }

pub data Listing { house: House, price: Price }

// A house is on a quiet street, in good repair and out of the flood zone, unless `lacks` says not.
fn home(
  address: Str,
  area: Area,
  kind: Kind,
  bedrooms: Bedrooms,
  price: Price,
  has: [Feature],
  lacks: [Feature] = [],
) -> Listing {
  usual = [Feature.quiet, :ready, :dry].filter(feature => not lacks.has(feature))
  features = Feature.all.filter(feature => has.has(feature) or usual.has(feature))
  Listing { house: House { address, area, kind, bedrooms, features }, price }
}

pub const new_listings: List<Listing> = [
  home("14 Orchard Lane", :riverside, :semi, 3, 450_000, [:garden, :period]),
  home("8 Signal House", :station, :flat, 2, 255_000, [:parking, :step_free], lacks: [:quiet]),
  home("The Old Forge", :villages, :cottage, 3, 495_000, [:garden, :parking, :period], lacks: [
    :ready,
  ]),
  home("3 Larch Rise", :beacon_hill, :detached, 4, 640_000, [:garden, :parking, :study]),
  home("21 Meadow Close", :northfield, :bungalow, 2, 365_000, [:garden, :parking, :step_free]),
]

pub const blank_listing = home("", :old_town, :terrace, 2, 350_000, [])

pub const mill_lane = home("4 Mill Lane", :riverside, :terrace, 3, 435_000, [:garden, :period])

pub const weir_view =
  home("2 Weir View", :riverside, :semi, 3, 470_000, [:garden, :parking], lacks: [:dry])

pub const ferry_walk = home("9 Ferry Walk", :riverside, :semi, 3, 465_000, [:garden, :study])
pub const maltings = home("6 The Maltings", :riverside, :flat, 2, 285_000, [:parking, :step_free])

pub const abbey_street =
  home("17 Abbey Street", :old_town, :terrace, 3, 480_000, [:garden, :period])

pub const sheep_street =
  home("30 Sheep Street", :old_town, :terrace, 2, 340_000, [:period], lacks: [:quiet])

pub const corn_exchange = home("3 Corn Exchange", :old_town, :flat, 1, 215_000, [:period])

pub const priory_house = home(
  "Priory House",
  :old_town,
  :detached,
  5,
  780_000,
  [:garden, :study, :period],
  lacks: [:ready],
)

pub const albert_road =
  home("52 Albert Road", :station, :terrace, 3, 385_000, [:garden, :period], lacks: [:quiet])

pub const goods_yard =
  home("11 Goods Yard", :station, :flat, 2, 245_000, [:step_free], lacks: [:quiet])

pub const brunel_way = home("7 Brunel Way", :station, :semi, 3, 420_000, [:garden, :parking])
pub const elm_drive = home("25 Elm Drive", :northfield, :semi, 3, 395_000, [:garden, :parking])

pub const london_road =
  home("88 London Road", :northfield, :detached, 4, 510_000, [:garden, :parking], lacks: [:quiet])

pub const fern_close = home(
  "5 Fern Close",
  :northfield,
  :bungalow,
  2,
  350_000,
  [:garden, :parking, :step_free],
  lacks: [:ready],
)

pub const summit_road =
  home("12 Summit Road", :beacon_hill, :detached, 4, 660_000, [:garden, :parking, :study])

pub const gorse_lane =
  home("19 Gorse Lane", :beacon_hill, :semi, 4, 525_000, [:garden, :parking], lacks: [:ready])

pub const well_cottage =
  home("Well Cottage", :villages, :cottage, 2, 410_000, [:garden, :period], lacks: [:ready])

pub const glebe_farm =
  home("Glebe Farm", :villages, :detached, 4, 695_000, [:garden, :parking, :period])

// The register's viewings were all in 2026, and are dated by month and day.
fn Listing.viewed(self, month: Int, day: Int, reaction: Reaction, remark: Str) -> Viewing {
  date = Date.of(2026, month, day) else panic("the register has a date that doesn't exist")
  Viewing { date, house: @house, asking: @price, reaction, remark }
}

pub fn Listing.offered(self, month: Int, day: Int, amount: Price, remark: Str) -> Viewing {
  @viewed(month, day, :offered(amount), remark)
}

pub fn Listing.rejected(self, month: Int, day: Int, reason: Topic, remark: Str) -> Viewing {
  @viewed(month, day, :rejected([reason]), remark)
}

pub fn Listing.liked(self, month: Int, day: Int, remark: Str) -> Viewing {
  @viewed(month, day, :liked, remark)
}
