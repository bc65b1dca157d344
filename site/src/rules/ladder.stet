// Lays out the prices at which households drop away, from the highest to the lowest.
import ./house { Price }
import ./search { Prospect }

const tick_spacings = [25_000, 50_000, 100_000, 200_000, 500_000, 1_000_000]
const max_intervals = 7

pub data Rung { key id: Int, prospect: Prospect, limit: Price }

pub spec fn is_descending(ladder: [Rung]) -> Bool {
  every lower in 0..ladder.size {
    every upper in 0..lower { ladder[upper].limit >= ladder[lower].limit }
  }
}

// A household that the house wouldn't suit at any price has no rung.
pub fn rungs(prospects: [Prospect]) -> List<Rung> {
  claim every rung in result {
    prospects.has(rung.prospect)
      and rung.id == rung.prospect.id
      and rung.prospect.limit == some(rung.limit)
  }

  claim every prospect in prospects {
    prospect.limit is none or any rung in result { rung.prospect == prospect }
  }

  claim is_descending(result)

  prospects
    .filter_map(prospect => prospect.limit.map(limit => Rung { id: prospect.id, prospect, limit }))
    .sorted_by(rung => -rung.limit)
}

// Those who'd be the first to go if the price rose. There are several if their limits are equal.
pub fn next_to_drop(ladder: [Rung], price: Price) -> List<Rung> {
  claim if is_descending(ladder) {
    every rung: Rung {
      is_nearest = every other in ladder { not (price <= other.limit < rung.limit) }
      result.has(rung) == (ladder.has(rung) and price <= rung.limit and is_nearest)
    }
  }

  nearest = ladder.last_where(rung => rung.limit >= price) else return []
  ladder.filter(rung => rung.limit == nearest.limit)
}

pub fn next_to_join(ladder: [Rung], price: Price) -> List<Rung> {
  claim if is_descending(ladder) {
    every rung: Rung {
      is_nearest = every other in ladder { not (rung.limit < other.limit < price) }
      result.has(rung) == (ladder.has(rung) and rung.limit < price and is_nearest)
    }
  }

  nearest = ladder.first_where(rung => rung.limit < price) else return []
  ladder.filter(rung => rung.limit == nearest.limit)
}

pub data Axis { low: Int, high: Int, spacing: Int } where low < high and spacing > 0

// The axis leaves room beyond the outermost prices, so that the slider can pass them. It ignores
// the asking price, or else it would move under the slider as that's dragged.
pub fn Axis.around(prices: [Price]) -> Axis {
  (least, most) = (prices.min() else 250_000, prices.max() else 750_000)
  spacing =
    tick_spacings.first_where(each => most - least <= each * (max_intervals - 2)) else 1_000_000
  Axis { low: max(least - 1, 0) / spacing * spacing, high: (most / spacing + 1) * spacing, spacing }
}

pub fn Axis.ticks(self) -> List<Int> {
  List.filled_by((@high - @low) / @spacing + 1, at => @low + at * @spacing)
}

// How far along the axis a price is, as a percentage. One that's off the axis is put at its end.
pub fn Axis.percent(self, price: Int) -> F64 {
  F64(price.clamp(@low, @high) - @low) * 100.0 / F64(@high - @low)
}
