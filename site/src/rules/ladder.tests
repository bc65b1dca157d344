import ./fixtures { buyer, semi }
import ./households { gather }
import ./search { search }

fn ids(ladder: [Rung]) -> List<Int> { ladder.map(rung => rung.id) }

test "households with equal limits drop and join together" {
  register = [
    buyer(household: 1, ceiling: 400_000),
    buyer(household: 2, ceiling: 500_000),
    buyer(household: 3, ceiling: 400_000),
    buyer(household: 4, deal_breakers: [:bedrooms(5)]),
  ]
  ladder = rungs(search(gather(register), [], semi(), []))
  expect ids(ladder) == [2, 1, 3]
  expect ids(next_to_drop(ladder, 400_000)) == [1, 3] and ids(next_to_join(ladder, 400_000)) == []
  expect ids(next_to_drop(ladder, 400_001)) == [2] and ids(next_to_join(ladder, 400_001)) == [1, 3]
  expect ids(next_to_drop(ladder, 500_001)) == [] and ids(next_to_join(ladder, 500_001)) == [2]
}

test "the axis holds every price, with room to pass the highest, and has few ticks" (
  prices: List<Price>,
) {
  axis = Axis.around(prices)
  for price in prices { expect axis.low <= price < axis.high }
  expect axis.ticks().size <= 8 and axis.ticks().last() == axis.high
}

test "a price is placed in proportion" {
  axis = Axis.around([250_000, 600_000])
  expect axis.ticks() == [200_000, 300_000, 400_000, 500_000, 600_000, 700_000]
  expect [100_000, 450_000, 900_000].map(price => axis.percent(price)) == [0.0, 50.0, 100.0]
}
