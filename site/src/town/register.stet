// The made-up register. The last five entries are partners who registered separately. The phone
// numbers are from the range that's set aside for drama.
import ../rules/buyers { Buyer }
import ./homes

pub const entries: List<Buyer> = [
  Buyer {
    household: 1,
    name: "Priya Nair",
    phone: "07700 900148",
    position: :sale_agreed,
    ceiling: 500_000,
    deal_breakers: [:feature(:garden)],
    wishes: [:bedrooms(4), :feature(:parking), :budget(470_000)],
    viewings: [
      homes.ferry_walk.offered(
        10,
        10,
        468_000,
        "Three rooms will do, and we can park round the corner.",
      ),
      homes.gorse_lane.liked(9, 12, "Good size, but what a project."),
    ],
  },
  Buyer {
    household: 2,
    name: "Tom Whitlock",
    phone: "07700 900285",
    position: :first_time,
    ceiling: 460_000,
    wishes: [:bedrooms(3), :feature(:garden), :budget(440_000)],
    viewings: [homes.brunel_way.liked(11, 7, "Nice enough. We didn't fall for it.")],
  },
  Buyer {
    household: 3,
    name: "Margaret Ellery",
    phone: "07700 900422",
    position: :cash,
    ceiling: 540_000,
    deal_breakers: [:feature(:dry)],
    wishes: [:area([:old_town]), :feature(:period), :feature(:study)],
    viewings: [
      homes.mill_lane.offered(
        9,
        26,
        430_000,
        "I never thought I'd leave the Old Town, but that river.",
      ),
      homes.weir_view.rejected(11, 14, :feature(:dry), "The insurer laughed at me."),
    ],
  },
  Buyer {
    household: 4,
    name: "Femi Adeyemi",
    phone: "07700 900559",
    position: :on_market,
    ceiling: 520_000,
    deal_breakers: [:bedrooms(3)],
    wishes: [:feature(:garden), :feature(:parking), :budget(490_000)],
    viewings: [
      homes.mill_lane.rejected(9, 19, :feature(:parking), "We circled for ten minutes."),
      homes.abbey_street.rejected(10, 24, :feature(:parking), "Not with a baby and the shopping."),
    ],
  },
  Buyer {
    household: 5,
    name: "Hannah Brandt",
    phone: "07700 900696",
    position: :renting,
    ceiling: 485_000,
    deal_breakers: [:feature(:quiet)],
    wishes: [:bedrooms(3), :feature(:garden), :area([:riverside, :old_town]), :budget(455_000)],
    viewings: [homes.albert_road.rejected(10, 3, :feature(:quiet), "You can hear every bus.")],
  },
  Buyer {
    household: 6,
    name: "Callum Reid",
    phone: "07700 900833",
    position: :unlisted,
    ceiling: 475_000,
    wishes: [:kind([:detached]), :feature(:garden), :feature(:parking), :budget(460_000)],
    viewings: [homes.ferry_walk.offered(11, 21, 460_000, "Thick walls. We forgot it was a semi.")],
  },
  Buyer {
    household: 7,
    name: "Sofia Marchetti",
    phone: "07700 900970",
    position: :cash,
    ceiling: 510_000,
    deal_breakers: [:feature(:period)],
    wishes: [:bedrooms(3), :feature(:study), :budget(420_000)],
    viewings: [homes.abbey_street.offered(10, 17, 472_000, "Worth stretching for those cornices.")],
  },
  Buyer {
    household: 8,
    name: "George Pickering",
    phone: "07700 900107",
    position: :renting,
    ceiling: 490_000,
    wishes: [:bedrooms(3), :feature(:garden), :budget(430_000)],
    viewings: [
      homes.weir_view.rejected(9, 5, :price, "Lovely, but not at that money."),
      homes.ferry_walk.rejected(10, 31, :price, "We'd be living on toast."),
    ],
  },
  Buyer {
    household: 9,
    name: "Aisha Rahman",
    phone: "07700 900244",
    position: :first_time,
    ceiling: 415_000,
    wishes: [:bedrooms(2), :feature(:garden), :budget(390_000)],
    viewings: [homes.albert_road.liked(9, 12, "Close. Keep us posted.")],
  },
  Buyer {
    household: 10,
    name: "Ben Okafor",
    phone: "07700 900381",
    position: :sale_agreed,
    ceiling: 560_000,
    deal_breakers: [:feature(:garden)],
    wishes: [:bedrooms(3), :feature(:ready), :budget(500_000)],
    viewings: [
      homes.mill_lane.rejected(9, 26, :bedrooms, "The twins would have to share."),
      homes.ferry_walk.rejected(11, 7, :bedrooms, "Still one room short."),
    ],
  },
  Buyer {
    household: 11,
    name: "Ingrid Solberg",
    phone: "07700 900518",
    position: :renting,
    ceiling: 525_000,
    wishes: [:feature(:garden), :feature(:quiet), :feature(:ready), :budget(495_000)],
  },
  Buyer {
    household: 12,
    name: "Leonard Frost",
    phone: "07700 900655",
    position: :cash,
    ceiling: 480_000,
    deal_breakers: [:feature(:step_free)],
    wishes: [:kind([:bungalow]), :feature(:garden), :budget(400_000)],
    viewings: [homes.fern_close.offered(10, 10, 340_000, "I can live with the avocado bathroom.")],
  },
  Buyer {
    household: 13,
    name: "Mei Tanaka",
    phone: "07700 900792",
    position: :first_time,
    ceiling: 275_000,
    wishes: [:bedrooms(2), :area([:station]), :feature(:quiet), :budget(250_000)],
    viewings: [
      homes.goods_yard.offered(11, 28, 243_000, "Triple glazing. I barely heard the road."),
    ],
  },
  Buyer {
    household: 14,
    name: "Owen Pryce",
    phone: "07700 900929",
    position: :on_market,
    ceiling: 700_000,
    deal_breakers: [:feature(:parking)],
    wishes: [:bedrooms(4), :kind([:detached]), :feature(:study), :budget(650_000)],
    viewings: [
      homes.abbey_street.offered(9, 19, 470_000, "Got carried away. We withdrew on the Monday."),
      homes.summit_road.liked(11, 14, "Just waiting on our own sale."),
    ],
  },
  Buyer {
    household: 15,
    name: "Ruth Calloway",
    phone: "07700 900066",
    position: :on_market,
    ceiling: 550_000,
    wishes: [:feature(:garden), :feature(:period), :budget(520_000)],
    viewings: [
      homes.mill_lane.rejected(10, 3, :area, "Damp in the air."),
      homes.weir_view.rejected(11, 21, :area, "I just don't feel at home down by the river."),
    ],
  },
  Buyer {
    household: 16,
    name: "Daniel Novak",
    phone: "07700 900203",
    position: :renting,
    ceiling: 440_000,
    wishes: [:bedrooms(3), :feature(:garden), :feature(:parking), :budget(425_000)],
    viewings: [
      homes.ferry_walk.offered(9, 12, 455_000, "His parents offered to help, then thought again."),
    ],
  },
  Buyer {
    household: 17,
    name: "Clara Beaumont",
    phone: "07700 900340",
    position: :cash,
    ceiling: 820_000,
    deal_breakers: [:feature(:period)],
    wishes: [:bedrooms(4), :area([:villages, :old_town]), :feature(:ready), :budget(750_000)],
    viewings: [homes.priory_house.offered(10, 24, 745_000, "I know a marvellous builder.")],
  },
  Buyer {
    household: 18,
    name: "Yusuf Demir",
    phone: "07700 900477",
    position: :sale_agreed,
    ceiling: 470_000,
    deal_breakers: [:bedrooms(3)],
    wishes: [:area([:northfield, :station]), :feature(:garden), :budget(450_000)],
    viewings: [homes.elm_drive.liked(10, 17, "Handy for the school.")],
  },
  Buyer {
    household: 19,
    name: "Niamh Gallagher",
    phone: "07700 900614",
    position: :first_time,
    ceiling: 265_000,
    wishes: [:kind([:flat]), :feature(:parking), :budget(240_000)],
    viewings: [
      homes.corn_exchange.rejected(9, 5, :bedrooms, "Nowhere to put a desk."),
      homes.goods_yard.liked(10, 31, "Yes, if it had a space."),
    ],
  },
  Buyer {
    household: 20,
    name: "Arthur Penhale",
    phone: "07700 900751",
    position: :unlisted,
    ceiling: 530_000,
    wishes: [:kind([:cottage]), :area([:villages]), :feature(:ready), :feature(:garden)],
    viewings: [homes.well_cottage.offered(11, 7, 400_000, "It'll keep me out of mischief.")],
  },
  Buyer {
    household: 21,
    name: "Zoe Lindqvist",
    phone: "07700 900888",
    position: :renting,
    ceiling: 495_000,
    deal_breakers: [:feature(:ready)],
    wishes: [:bedrooms(3), :feature(:parking), :feature(:garden), :budget(435_000)],
    viewings: [homes.weir_view.liked(12, 5, "Would have to think about the flooding.")],
  },
  Buyer {
    household: 22,
    name: "Marcus Bell",
    phone: "07700 900025",
    position: :on_market,
    ceiling: 680_000,
    deal_breakers: [:bedrooms(4)],
    wishes: [:feature(:garden), :feature(:parking), :feature(:quiet), :budget(620_000)],
    viewings: [
      homes.london_road.rejected(9, 26, :feature(:quiet), "Lorries."),
      homes.summit_road.offered(11, 28, 648_000, "Outbid by two thousand."),
    ],
  },
  Buyer {
    household: 23,
    name: "Joan Hartley",
    phone: "07700 900162",
    position: :sale_agreed,
    ceiling: 400_000,
    wishes: [:feature(:step_free), :feature(:garden), :budget(370_000)],
    viewings: [
      homes.mill_lane.rejected(9, 12, :feature(:step_free), "Those stairs are a ladder."),
      homes.elm_drive.rejected(10, 10, :feature(:step_free), "My knees said no."),
    ],
  },
  Buyer {
    household: 24,
    name: "Sam Achebe",
    phone: "07700 900299",
    position: :first_time,
    ceiling: 405_000,
    wishes: [:bedrooms(2), :feature(:period), :area([:old_town]), :budget(360_000)],
    viewings: [homes.albert_road.offered(11, 14, 382_000, "Further out, but twice the house.")],
  },
  Buyer {
    household: 25,
    name: "Eleanor Voss",
    phone: "07700 900436",
    position: :cash,
    ceiling: 600_000,
    deal_breakers: [:feature(:quiet)],
    wishes: [:feature(:period), :feature(:garden), :feature(:parking), :budget(550_000)],
    viewings: [
      homes.abbey_street.offered(12, 5, 480_000, "I'd sell the car for it."),
      homes.glebe_farm.liked(9, 19, "A dream, and priced like one."),
    ],
  },
  Buyer {
    household: 26,
    name: "Patrick Doyle",
    phone: "07700 900573",
    position: :renting,
    ceiling: 300_000,
    wishes: [:bedrooms(2), :feature(:step_free), :area([:station, :riverside]), :budget(270_000)],
    viewings: [
      homes.goods_yard.rejected(10, 3, :feature(:quiet), "I work nights."),
      homes.sheep_street.rejected(11, 21, :feature(:quiet), "Market day starts at five."),
    ],
  },
  Buyer {
    household: 27,
    name: "Lucy Ashworth",
    phone: "07700 900710",
    position: :unlisted,
    ceiling: 720_000,
    deal_breakers: [:feature(:garden)],
    wishes: [:bedrooms(4), :feature(:study), :feature(:parking), :area([:beacon_hill, :villages])],
    viewings: [homes.glebe_farm.liked(10, 17, "If only it had somewhere to work.")],
  },
  Buyer {
    household: 28,
    name: "Hugo Ferreira",
    phone: "07700 900847",
    position: :on_market,
    ceiling: 505_000,
    deal_breakers: [:feature(:garden)],
    wishes: [:bedrooms(3), :feature(:period), :budget(480_000)],
  },
  Buyer {
    household: 29,
    name: "Bea Thornton",
    phone: "07700 900984",
    position: :cash,
    ceiling: 390_000,
    deal_breakers: [:feature(:parking)],
    wishes: [:kind([:bungalow, :flat]), :feature(:step_free), :budget(360_000)],
    viewings: [
      homes.maltings.liked(9, 26, "I'd miss my roses."),
      homes.fern_close.rejected(11, 7, :feature(:ready), "Too much to take on."),
    ],
  },
  Buyer {
    household: 30,
    name: "Idris Morgan",
    phone: "07700 900121",
    position: :renting,
    ceiling: 545_000,
    wishes: [:area([:villages]), :feature(:parking), :feature(:garden), :budget(500_000)],
    viewings: [
      homes.brunel_way.rejected(9, 5, :area, "I can see into six gardens."),
      homes.gorse_lane.rejected(10, 24, :area, "Still town, isn't it?"),
    ],
  },
  Buyer {
    household: 2,
    number: 2,
    name: "Jess Whitlock",
    phone: "07700 900258",
    position: :first_time,
    ceiling: 470_000,
    deal_breakers: [:feature(:quiet)],
    wishes: [:feature(:garden), :budget(440_000)],
  },
  Buyer {
    household: 10,
    number: 2,
    name: "Grace Okafor",
    phone: "07700 900395",
    position: :sale_agreed,
    ceiling: 560_000,
    wishes: [:bedrooms(3), :feature(:quiet)],
  },
  Buyer {
    household: 5,
    number: 2,
    name: "Alex Moreau",
    phone: "07700 900532",
    position: :on_market,
    ceiling: 480_000,
    wishes: [:feature(:period), :budget(455_000)],
    viewings: [homes.mill_lane.liked(11, 28, "Sold before we could decide.")],
  },
  Buyer {
    household: 28,
    number: 2,
    name: "Ana Ferreira",
    phone: "07700 900669",
    position: :on_market,
    ceiling: 505_000,
    deal_breakers: [:feature(:parking)],
    wishes: [:bedrooms(3)],
  },
  Buyer {
    household: 1,
    number: 2,
    name: "Dev Nair",
    phone: "07700 900806",
    position: :sale_agreed,
    ceiling: 500_000,
    wishes: [:bedrooms(4), :feature(:ready)],
  },
]
