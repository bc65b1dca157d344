// The sentences that say why a house does or doesn't suit a household.
import ./lesson_words
import ./rules/buyers { Viewing }
import ./rules/checklist { Mark, checklist }
import ./rules/house { Area, House, Kind, Price }
import ./rules/matching { Profile }
import ./rules/needs { Need }
import ./rules/search { Prospect }
import ./words { capitalized, pounds }

// A need in a few words, as a buyer would put it on a form.
pub fn label(need: Need) -> Text {
  match need {
    :bedrooms(least) => "{least}+ bedrooms"
    :area(areas) => if sole_exception(areas, Area.all) is some(area) {
      "Anywhere but {area.label}"
    } else {
      capitalized(areas.map(area => Text(area.label)).join(" or "))
    }
    :kind(kinds) => if sole_exception(kinds, Kind.all) is some(kind) {
      "Anything but a {kind.noun}"
    } else {
      capitalized(kinds.map(kind => kind.label.lower_ascii()).join(" or "))
    }
    :feature(feature) => feature.label
    :budget(most) => "Budget {pounds(most)}"
  }
}

pub fn sole_exception<T: Equal + Copy>(accepted: [T], all: [T]) -> T? {
  if all.filter(each => not accepted.has(each)) is [left_out] { left_out } else { none }
}

// What the house has in place of something that they wanted.
pub fn shortfall(need: Need, house: House, price: Price) -> Text {
  match need {
    :bedrooms(_) => "only {house.bedrooms.with_noun("bedroom", "bedrooms")}"
    :area(_) => "in {house.area.label}"
    :kind(_) => "a {house.kind.noun}"
    :feature(feature) => feature.lack
    :budget(most) => "{pounds(price - most)} over budget"
  }
}

// Why the house suits them, or else what stands in the way.
pub fn verdict(profile: Profile, house: House, price: Price) -> Text {
  obstacle = profile.obstacle(house, price) else return why_it_suits(profile, house, price)
  match obstacle {
    :not_looking => "No longer looking."
    :deal_breaker(need) => "Deal breaker: {shortfall(need, house, price)}."
    :ceiling(ceiling) => "Above their ceiling of {pounds(ceiling)}."
    :compromises(missed) => "Too many compromises: {shortfalls(missed, house, price)}."
    :lesson(lesson) =>
      "They've turned others down for this: {shortfall(lesson.need, house, price)}."
    :turned_down(viewing) => turned_down(viewing)
  }
}

// The verdict, which also says that they turned the house down when that isn't what decides it.
pub fn full_verdict(profile: Profile, house: House, price: Price) -> Text {
  plain = verdict(profile, house, price)
  last = profile.last_viewing_on_file else return plain
  if last.reaction is not :rejected(_) { return plain }
  match profile.obstacle(house, price) {
    some(:turned_down(_)) => plain
    some(_) => "{turned_down(last)} {plain}"
    none => "{turned_down(last)} It's now {pounds(last.asking - price)} less. {plain}"
  }
}

fn turned_down(viewing: Viewing) -> Text {
  asked = if viewing.blames(:price) { " at {pounds(viewing.asking)}" } else { "" }
  why = match viewing.reaction {
    :rejected(reasons) if not reasons.is_empty() => lesson_words.reason_list(reasons)
    else => "no reason given"
  }

  "Turned this house down{asked} on {words.date(viewing.date)}: {why}."
}

// If no price would help, this names what would still be in the way, as the standing does.
pub fn why_standing(prospect: Prospect, house: House, price: Price) -> Text {
  full_verdict(prospect.profile, house, if prospect.limit is none { 0 } else { price })
}

fn why_it_suits(profile: Profile, house: House, price: Price) -> Text {
  excused = marked(:excused, profile, house, price)
  given_up = marked(:compromise, profile, house, price)
  if excused.is_empty() and given_up.is_empty() { return "It has everything that they asked for." }

  var sentences = List<Text>()
  if not given_up.is_empty() {
    sentences.push("One compromise: {shortfalls(given_up, house, price)}.")
  }

  if not excused.is_empty() {
    sentences.push("Forgiven in past offers: {shortfalls(excused, house, price)}.")
  }

  sentences.join(" ")
}

fn marked(mark: Mark, profile: Profile, house: House, price: Price) -> List<Need> {
  checklist(profile, house, price).filter(check => check.mark == mark).map(check => check.need)
}

fn shortfalls(missed: [Need], house: House, price: Price) -> Text {
  missed.map(need => shortfall(need, house, price)).join("; ")
}
