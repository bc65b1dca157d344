import ./rules/fixtures { alone, buyer, seen, semi }

expect label(:area([:villages, :old_town])) == "The villages or Old Town"
expect label(:kind([:bungalow, :flat])) == "Bungalow or flat"
expect label(:area(Area.all.filter(area => area != :riverside))) == "Anywhere but Riverside"
expect label(:kind(Kind.all.filter(kind => kind != :flat))) == "Anything but a flat"

test "each obstacle is explained by what this house lacks" {
  viewings = [1, 2].map(day => seen(day, semi(lacks: [:quiet]), :rejected([:feature(:quiet)])))
  member = buyer(
    deal_breakers: [:feature(:dry)],
    wishes: [:bedrooms(4), :budget(450_000)],
    viewings: viewings,
  )
  profile = Profile(alone(member), [])
  expect verdict(profile, semi(), 450_000) == "One compromise: only 3 bedrooms."
  expect verdict(profile, semi(), 452_500)
    == "Too many compromises: only 3 bedrooms; £2,500 over budget."
  expect verdict(profile, semi(), 500_001) == "Above their ceiling of £500,000."
  expect verdict(profile, semi(lacks: [:dry]), 500_001) == "Deal breaker: in the flood zone."
  expect verdict(profile, semi(lacks: [:quiet]), 450_000)
    == "They've turned others down for this: on a main road."
}
