import ./buyers { Buyer, Reaction }
import ./fixtures { alone, buyer, seen, semi }
import ./needs { Topic }

const garden = Need.feature(:garden)
const parking = Need.feature(:parking)
const budget = Need.budget(400_000)

fn profile_of(member: Buyer) -> Profile { Profile(alone(member), []) }

test "one missed wish is a compromise, and two are too many" {
  profile = profile_of(buyer(wishes: [garden, parking]))
  expect profile.suits(semi(lacks: [:garden]), 400_000)
  expect profile.obstacle(semi(lacks: [:garden, :parking]), 400_000)
    == some(:compromises([garden, parking]))
  expect profile.limit(semi(lacks: [:garden, :parking])) is none
}

test "they'll pass their budget, up to the ceiling, only if that's the one compromise" {
  profile = profile_of(buyer(ceiling: 440_000, wishes: [garden, budget]))
  expect profile.limit(semi()) == 440_000
  expect profile.limit(semi(lacks: [:garden])) == 400_000
  expect profile.obstacle(semi(), 440_001) == some(:ceiling(440_000))
}

test "an offer stretches the budget, but never past the ceiling" {
  for (offer, limit) in [(420_000, 420_000), (475_000, 440_000)] {
    viewings = [seen(1, semi(), :offered(offer))]
    profile = profile_of(buyer(ceiling: 440_000, wishes: [garden, budget], viewings: viewings))
    expect profile.limit(semi(lacks: [:garden])) == limit
  }
}

test "an offer on a house that broke a deal breaker changes nothing" {
  viewings = [seen(1, semi(lacks: [:garden]), :offered(400_000))]
  profile = profile_of(buyer(deal_breakers: [garden], wishes: [garden], viewings: viewings))
  expect profile.obstacle(semi(lacks: [:garden]), 1) == some(:deal_breaker(garden))
}

test "a tightened budget is the limit, until it's switched off" {
  viewings = [1, 2].map(day => seen(day, semi(), :rejected([:price]), asking: 420_000))
  household = alone(buyer(ceiling: 440_000, wishes: [budget], viewings: viewings))
  switch = Switch { household: 1, need: budget, shift: :tightened }
  expect Profile(household, []).limit(semi()) == 400_000
  expect Profile(household, [switch]).limit(semi()) == 440_000

  // Somebody else's switch has no effect here.
  expect Profile(household, [Switch { ..switch, household: 2 }]).limit(semi()) == 400_000
}

test "switching off one lesson leaves the others in force" {
  bare = semi(lacks: [:garden, :parking])
  household = alone(buyer(wishes: [garden, parking], viewings: [seen(1, bare, :offered(400_000))]))
  switch = Switch { household: 1, need: garden, shift: :loosened }
  expect Profile(household, []).compromises(bare, 400_000) == []
  expect Profile(household, [switch]).compromises(bare, 400_000) == [garden]
}

test "viewings aren't blamed when the stated wishes would rule the house out anyway" {
  bare = semi(lacks: [:garden, :parking])
  viewings = [1, 2].map(day => seen(day, bare, :rejected([:feature(:garden)])))
  profile = profile_of(buyer(wishes: [garden, parking], viewings: viewings))
  expect profile.obstacle(bare, 400_000) == some(:compromises([garden, parking]))
  expect profile.obstacle(semi(lacks: [:garden]), 400_000) is some(:lesson(_))
}

fn after_seeing(reaction: Reaction, asking: Price) -> Profile {
  Profile(alone(buyer()), [], last_viewing_on_file: seen(1, semi(), reaction, asking: asking))
}

test "turning a house down for anything but its price, or for nothing, rules it out at any price" {
  reasons: List<Topic> = each([], [:area], [:price, :area], [:feature(:study), :price])
  expect after_seeing(:rejected(reasons), 400_000).limit(semi()) is none
}

test "too expensive takes a cut of £10,000, and no rise will do instead" {
  profile = after_seeing(:rejected([:price]), 400_000)
  expect profile.limit(semi()) == 390_000
  for price in [390_001, 400_000, 410_000, 500_000] { expect not profile.suits(semi(), price) }

  expect after_seeing(:rejected([:price]), 600_000).limit(semi()) == 500_000
  expect after_seeing(:rejected([:price]), 10_000).limit(semi()) == 0
  expect after_seeing(:rejected([:price]), 9_999).limit(semi()) is none
}

test "liking a house, or offering less for it, takes nobody off" {
  reaction = each(Reaction.liked, :offered(300_000))
  expect after_seeing(reaction, 400_000).limit(semi()) == 500_000
}
