import ./buyers { Buyer, Reaction }
import ./fixtures { alone, buyer, seen, semi }

const garden = Need.feature(:garden)
const over_garden = Reaction.rejected([:feature(:garden)])
const offer = Reaction.offered(400_000)

fn gardenless(day: Int, reaction: Reaction) -> Viewing {
  seen(day, semi(lacks: [:garden]), reaction)
}

// Each lesson, with the days of the viewings that it cites.
fn learned(member: Buyer) -> List<(Need, Shift, List<Int>)> {
  learn(alone(member)).map(
    lesson => (lesson.need, lesson.shift, lesson.evidence.map(viewing => Int(viewing.date.day)))
  )
}

test "an offer loosens the wish that it ignored, and no other" {
  viewings = [gardenless(1, :liked), gardenless(2, offer), seen(3, semi(), offer)]
  expect learned(buyer(wishes: [garden, :bedrooms(3)], viewings: viewings))
    == [(garden, :loosened, [2])]
}

test "an offer never loosens a deal breaker, even one that's also a wish" {
  expect learned(buyer(deal_breakers: [garden], wishes: [garden], viewings: [gardenless(1, offer)]))
    == []
}

test "an offer below a deal breaker doesn't loosen a wish on the same topic" {
  viewings = [seen(1, House { ..semi(), bedrooms: 2 }, offer), seen(2, semi(), offer)]
  member = buyer(deal_breakers: [:bedrooms(3)], wishes: [:bedrooms(4)], viewings: viewings)
  expect learned(member) == [(:bedrooms(4), :loosened, [2])]
}

test "a budget is loosened by what was offered, and not by what was asked" {
  budget = Need.budget(410_000)
  low = seen(1, semi(), :offered(405_000), asking: 430_000)
  high = seen(2, semi(), :offered(420_000), asking: 400_000)
  expect learned(buyer(wishes: [budget], viewings: [low, high])) == [(budget, :loosened, [2])]
}

test "it takes two rejections, of different houses and for that reason, to tighten a wish" {
  first = gardenless(1, over_garden)
  second_look = Viewing { ..gardenless(2, over_garden), house: first.house }
  for other in [second_look, gardenless(2, :rejected([:price])), seen(2, semi(), over_garden)] {
    expect learned(buyer(wishes: [garden], viewings: [first, other])) == []
  }

  expect learned(buyer(wishes: [garden], viewings: [first, gardenless(2, over_garden)]))
    == [(garden, :tightened, [1, 2])]
}

test "a house that was described differently the second time is still one house" {
  first = gardenless(1, over_garden)
  redescribed = House { ..semi(lacks: [:garden, :study]), bedrooms: 4, address: "1 october road" }
  viewings = [first, Viewing { ..gardenless(2, over_garden), house: redescribed }]
  expect learned(buyer(wishes: [garden], viewings: viewings)) == []
  expect learned(buyer(viewings: viewings)) == []
}

test "the latest behaviour wins, however the viewings are filed, and an offer wins a tie" {
  day = each(1..=9)
  viewings = [gardenless(6, over_garden), gardenless(day, offer), gardenless(4, over_garden)]
  expect learned(buyer(wishes: [garden], viewings: viewings))
    == if day < 4 { [(garden, :tightened, [4, 6])] } else { [(garden, :loosened, [day])] }
}

test "two rejections undo the offers that would have excused them, and leave one that wouldn't" {
  budget = Need.budget(400_000)
  (first, second, standing) =
    each((480_000, 490_000, 2), (460_000, 490_000, 2), (460_000, 470_000, 1), (440_000, 470_000, 0))

  viewings = [
    seen(1, semi(), :offered(440_000)),
    seen(2, semi(), :offered(470_000)),
    seen(3, semi(), :rejected([:price]), asking: first),
    seen(4, semi(), :rejected([:price]), asking: second),
  ]
  lessons = learned(buyer(wishes: [budget], viewings: viewings))
  expect lessons.filter(lesson => lesson.1 == :loosened).flat_map(lesson => lesson.2)
    == [1, 2][..standing]
  expect lessons.has((budget, :tightened, [3, 4]))
}

test "repeated rejections reveal a need that was never stated" {
  expect learned(buyer(viewings: [gardenless(1, over_garden), gardenless(2, over_garden)]))
    == [(garden, :revealed, [1, 2])]

  too_small = [seen(1, semi(), :rejected([:bedrooms])), seen(2, semi(), :rejected([:bedrooms]))]
  expect learned(buyer(wishes: [:bedrooms(3)], viewings: too_small))
    == [(:bedrooms(4), :revealed, [1, 2])]
}

test "rejecting a two-bed and a three-bed doesn't reveal a need for four" {
  two_bed = seen(1, House { ..semi(), bedrooms: 2 }, :rejected([:bedrooms]))
  expect learned(buyer(viewings: [two_bed, seen(2, semi(), :rejected([:bedrooms]))])) == []
}

test "rejections that a declared limit explains don't tighten a wish" {
  dear = [seen(1, semi(), :rejected([:price])), seen(2, semi(), :rejected([:price]))]
  budget = Need.budget(350_000)
  expect learned(buyer(ceiling: 399_000, wishes: [budget], viewings: dear)) == []
  expect learned(buyer(ceiling: 400_000, wishes: [budget], viewings: dear))
    == [(budget, :tightened, [1, 2])]
}

test "a loosened wish goes only as far as the offer went" {
  evidence = [seen(1, semi(), :offered(420_000))]
  rooms = Lesson { need: :bedrooms(4), shift: :loosened, evidence }
  expect rooms.excuses(:bedrooms(4), semi(), 0)
  expect not rooms.excuses(:bedrooms(4), House { ..semi(), bedrooms: 2 }, 0)
  expect not rooms.excuses(garden, semi(), 0)

  area = Lesson { ..rooms, need: :area([:old_town]) }
  expect area.excuses(area.need, semi(), 0)
  expect not area.excuses(area.need, House { ..semi(), area: :station }, 0)

  kind = Lesson { ..rooms, need: :kind([:detached]) }
  expect kind.excuses(kind.need, semi(), 0)
  expect not kind.excuses(kind.need, House { ..semi(), kind: :flat }, 0)

  budget = Lesson { ..rooms, need: :budget(400_000) }
  expect budget.excuses(budget.need, semi(), 420_000)
  expect not budget.excuses(budget.need, semi(), 420_001)
}
