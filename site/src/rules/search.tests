import ./buyers { Buyer, Position }
import ./fixtures { buyer, seen, semi }
import ./households { gather }
import ./needs { Need }

const garden = Need.feature(:garden)
const gardenless = semi(lacks: [:garden])

fn called(register: [Buyer], price: Price) -> List<Int> {
  call_list(search(gather(register), [], gardenless, []), gardenless, price).map(call => call.id)
}

fn placed(household: Int, position: Position, ceiling: Price) -> Buyer {
  Buyer { ..buyer(household: household, ceiling: ceiling), position }
}

test "calls go by fit, then readiness, then spending power" {
  register = [
    buyer(household: 1, ceiling: 900_000, wishes: [garden]),
    placed(2, :on_market, 800_000),
    placed(3, :renting, 450_000),
    placed(4, :renting, 460_000),
  ]
  expect called(register, 450_000) == [4, 3, 2, 1]
  expect called(register, 450_001) == [4, 2, 1]
  expect called([], 450_000) == []
}

test "partners get one call, and only while both can afford it" {
  register = [buyer(ceiling: 500_000), buyer(ceiling: 450_000)]
  expect called(register, 450_000) == [1]
  expect called(register, 450_001) == []
}

test "a household that no price would win isn't described as priced out" {
  rejections = [1, 2].map(day => seen(day, gardenless, :rejected([:feature(:garden)])))
  register = [
    buyer(household: 1),
    buyer(household: 2, ceiling: 300_000),
    buyer(household: 3, ceiling: 300_000, viewings: rejections),
    buyer(household: 4, ceiling: 300_000, wishes: [garden, :bedrooms(4)]),
    buyer(household: 5, ceiling: 300_000, deal_breakers: [garden]),
  ]
  expect search(gather(register), [], gardenless, [])
      .map(prospect => prospect.standing(gardenless, 400_000))
    == [:to_call, :priced_out, :past_viewings, :wishes, :deal_breaker]
}

test "the highest price for a number of buyers keeps that many, and a pound more doesn't" (
  ceilings: List<Price>,
) {
  register = List.filled_by(ceilings.size, at => buyer(household: at, ceiling: ceilings[at]))
  prospects = search(gather(register), [], gardenless, [])
  for count in 1..=3 {
    if highest_price_for(count, prospects) is some(price) {
      expect ceilings.count(ceiling => ceiling >= price) >= count
      expect ceilings.count(ceiling => ceiling > price) < count
    } else {
      expect ceilings.size < count
    }
  }
}
