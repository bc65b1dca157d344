import ./fixtures { buyer, seen, semi }

test "partners are one household, however far apart their entries are" {
  found = gather([buyer(household: 7), buyer(household: 2), buyer(household: 7)])
  expect found.map(household => (household.id, household.members.size)) == [(7, 2), (2, 1)]
  expect gather([]).is_empty()
}

test "a household takes the lower ceiling, both sets of deal breakers and the slower position" {
  ann = buyer(ceiling: 500_000, deal_breakers: [:feature(:garden)])
  ben = Buyer { ..buyer(ceiling: 450_000, deal_breakers: [:feature(:quiet)]), position: :on_market }
  couple = Household { id: 1, members: [ann, ben] }
  expect couple.ceiling() == 450_000 and couple.position() == :on_market
  expect couple.allows(semi(), 450_000)
  expect not couple.allows(semi(), 450_001)
  expect not couple.allows(semi(lacks: [:garden]), 450_000)
  expect not couple.allows(semi(lacks: [:quiet]), 450_000)
}

test "shared wishes and viewings count once, and a partner's deal breaker isn't a wish" {
  (early, late) = (seen(1, semi(), :liked), seen(9, semi(), :liked))
  ann = buyer(wishes: [:bedrooms(3), :feature(:garden)], viewings: [late])
  ben = buyer(deal_breakers: [:feature(:garden)], wishes: [:bedrooms(3)], viewings: [late, early])
  couple = Household { id: 1, members: [ann, ben] }
  expect couple.wishes() == [:bedrooms(3)]
  expect couple.viewings() == [early, late]
}

fn joint(hers: List<Need>, his: List<Need>) -> List<Need> {
  Household { id: 1, members: [buyer(wishes: hers), buyer(wishes: his)] }.wishes()
}

test "partners wish for the lower budget and the more bedrooms, whichever of them said it" {
  expect joint([:budget(440_000), :bedrooms(2)], [:bedrooms(4), :budget(445_000)])
    == [:budget(440_000), :bedrooms(4)]
  expect joint([:budget(445_000), :bedrooms(4)], [:bedrooms(2), :budget(440_000)])
    == [:budget(440_000), :bedrooms(4)]
}

test "partners wish for the areas or types that both accept, or else for all that either does" {
  hers: List<Need> = [:area([:northfield, :station]), :kind([:flat, :semi])]
  expect joint(hers, [:area([:riverside, :station]), :kind([:cottage])])
    == [:area([:station]), :kind([:flat, :semi, :cottage])]
  expect joint(hers, [:area([:riverside]), :kind([:semi, :cottage])])
    == [:area([:northfield, :station, :riverside]), :kind([:semi])]
}

// A saved switch names its wish, down to the order of the areas.
test "a wish that only one partner has stays just as it was" {
  hers: List<Need> = [:area([:villages, :old_town]), :feature(:garden)]
  expect joint(hers, [:feature(:study)]) == hers + [Need.feature(:study)]
}
