// The sentences that state a lesson, and cite a viewing.
import ./explain { shortfall, sole_exception }
import ./rules/buyers { Reaction, Viewing }
import ./rules/house { Area, Feature, Kind, Price }
import ./rules/households { Household, distinct }
import ./rules/lessons { Lesson, Shift, loosened_by }
import ./rules/needs { Need, Topic }
import ./words { pounds }

pub table shift_label(shift: Shift) -> Str {
  :loosened  => "Loosened"
  :tightened => "Tightened"
  :revealed  => "Unspoken"
}

// A demand is worded as it acts, which depends on the household's other lessons.
pub fn statement(lesson: Lesson, in_force: [Lesson], ceiling: Price) -> Text {
  if lesson.shift == :loosened { return concession(lesson, ceiling) }
  demand(loosened_by(in_force, lesson.need))
}

fn concession(lesson: Lesson, ceiling: Price) -> Text {
  houses = lesson.evidence.map(offer => offer.house)
  match lesson.need {
    :bedrooms(_) => {
      fewest = houses.map(house => house.bedrooms).min() else panic("a lesson has evidence")
      "Will take {fewest.with_noun("bedroom", "bedrooms")}"
    }
    :area(_) => "Will live in {distinct(houses.map(house => Text(house.area.label))).join(" or ")}"
    :kind(_) => "Will take a {distinct(houses.map(house => Text(house.kind.noun))).join(" or ")}"
    :feature(feature) => feature_concession(feature)
    :budget(_) => {
      best = lesson.evidence.map(offer => offer.price()).max() else panic("a lesson has evidence")
      if best > ceiling {
        "Will stretch to their ceiling of {pounds(ceiling)}, and no further"
      } else {
        "Will stretch to {pounds(best)}"
      }
    }
  }
}

fn demand(need: Need) -> Text {
  match need {
    :bedrooms(least) => "Needs at least {least} bedrooms"
    :area(areas) => if sole_exception(areas, Area.all) is some(area) {
      "Won't live in {area.label}"
    } else {
      "Will only live in {areas.map(area => Text(area.label)).join(" or ")}"
    }
    :kind(kinds) => if sole_exception(kinds, Kind.all) is some(kind) {
      "Won't take a {kind.noun}"
    } else {
      "Will only take a {kinds.map(kind => Text(kind.noun)).join(" or ")}"
    }
    :feature(feature) => feature_demand(feature)
    :budget(most) => "Won't go over {pounds(most)}"
  }
}

table feature_concession(feature: Feature) -> Str {
  :garden    => "Will do without a garden"
  :parking   => "Will do without parking"
  :study     => "Will do without a study"
  :period    => "Will do without period character"
  :step_free => "Will manage stairs"
  :quiet     => "Will live on a main road"
  :ready     => "Will take on work"
  :dry       => "Will live in the flood zone"
}

table feature_demand(feature: Feature) -> Str {
  :garden    => "Needs a garden"
  :parking   => "Needs parking"
  :study     => "Needs a study"
  :period    => "Needs period character"
  :step_free => "Won't manage stairs"
  :quiet     => "Won't live on a main road"
  :ready     => "Won't take on work"
  :dry       => "Won't live in the flood zone"
}

pub fn reaction(given: Reaction) -> Text {
  match given {
    :offered(amount) => "Offered {pounds(amount)}"
    :liked => "Liked it"
    :rejected([]) => "Turned it down"
    :rejected(reasons) => "Turned it down: {reason_list(reasons)}"
  }
}

pub fn reason_list(topics: [Topic]) -> Text { topics.map(topic => Text(reason(topic))).join(", ") }

pub fn reason(topic: Topic) -> Str {
  match topic {
    :bedrooms => "too few bedrooms"
    :area => "wrong area"
    :kind => "wrong type of home"
    :feature(feature) => feature.lack
    :price => "too expensive"
  }
}

pub fn point(topic: Topic) -> Str {
  match topic {
    :bedrooms => "Bedrooms"
    :area => "Area"
    :kind => "Type"
    :feature(feature) => feature.label
    :price => "Price"
  }
}

// Buyers do make offers that break their own limits. The file says so, and the limits stay put.
pub fn limits_overstepped(viewing: Viewing, household: Household) -> List<Text> {
  if not viewing.is_offer() { return [] }

  var notes = household.deal_breakers().filter(need => viewing.missed(need)).map(need => {
    "This broke a deal breaker ({shortfall(need, viewing.house, viewing.price())}), which still stands."
  })

  if viewing.price() > household.ceiling() {
    notes.push("This was above their ceiling, which still stands.")
  }

  notes
}
