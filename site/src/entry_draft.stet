// An entry while it's being filled in.
import unicode
import ./rules/buyers { Buyer, Position }
import ./rules/house { Area, Bedrooms, Kind, parse_price }
import ./rules/needs { Need, Topic, all_topics }
import ./rules/upkeep { Problem, budget_problems }
import ./words { pounds }

pub table Strength | label: Str {
  neither          | "Neither"
  wish             | "Wish"
  deal_breaker     | "Deal breaker"
}

pub data EntryDraft {
  name: Text = "",
  phone: Text = "",
  position: Position? = none,
  ceiling: Text = "",
  budget: Text = "",
  bedrooms: Bedrooms? = none,
  areas: List<Area> = [],
  kinds: List<Kind> = [],
  strengths: Map<Topic, Strength> = Map(),
}

pub fn EntryDraft.of(buyer: Buyer) -> EntryDraft {
  said = buyer.deal_breakers + buyer.wishes
  var strengths = Map<Topic, Strength>()
  for need in buyer.wishes { strengths[need.topic()] = :wish }
  for need in buyer.deal_breakers { strengths[need.topic()] = :deal_breaker }

  EntryDraft {
    name: buyer.name,
    phone: buyer.phone,
    position: buyer.position,
    ceiling: pounds(buyer.ceiling),
    budget: said.filter_map(need => need.budget_price()).first().map(most => pounds(most)) else "",
    bedrooms: said.filter_map(need => need.least_bedrooms()).first(),
    areas: said.filter_map(need => need.areas()).first() else [],
    kinds: said.filter_map(need => need.kinds()).first() else [],
    strengths,
  }
}

pub fn EntryDraft.strength(self, topic: Topic) -> Strength { @strengths.get(topic) else :neither }

// "Neither" clears what was chosen, so that nothing looks ticked and counts for nothing.
pub fn EntryDraft.set_strength(edit self, topic: Topic, strength: Strength) {
  @strengths[topic] = strength
  if strength != :neither { return }
  match topic {
    :bedrooms => @bedrooms = none
    :area => @areas.clear()
    :kind => @kinds.clear()
    :feature(_) | :price => {}
  }
}

pub fn EntryDraft.set_bedrooms(edit self, least: Bedrooms) {
  @bedrooms = least
  @wish_for(:bedrooms)
}

pub fn EntryDraft.set_area(edit self, area: Area, is_accepted: Bool) {
  @areas = Area.all.filter(each => if each == area { is_accepted } else { @areas.has(each) })
  @wish_for(:area)
}

pub fn EntryDraft.set_kind(edit self, kind: Kind, is_accepted: Bool) {
  @kinds = Kind.all.filter(each => if each == kind { is_accepted } else { @kinds.has(each) })
  @wish_for(:kind)
}

// Choosing something makes it a wish, which saves a press during a call.
fn EntryDraft.wish_for(edit self, topic: Topic) {
  if @strength(topic) == :neither { @strengths[topic] = :wish }
}

// There's none where nothing has been chosen.
pub fn EntryDraft.need_on(self, topic: Topic) -> Need? {
  match topic {
    :bedrooms => :bedrooms(try @bedrooms)
    :area => if @areas.is_empty() { none } else { :area(@areas) }
    :kind => if @kinds.is_empty() { none } else { :kind(@kinds) }
    :feature(feature) => :feature(feature)
    :price => :budget(try parse_price(@budget))
  }
}

fn EntryDraft.needs_of(self, strength: Strength) -> List<Need> {
  all_topics
    .filter(topic => strength == if topic == :price { Strength.wish } else { @strength(topic) })
    .filter_map(topic => @need_on(topic))
}

// What's wrong with its position and prices.
pub fn EntryDraft.problems(self) -> List<Problem> {
  var problems = List<Problem>()
  if @position is none { problems.push(:no_position) }
  match parse_price(@ceiling) {
    some(ceiling) => problems += budget_problems(@needs_of(:wish), ceiling)
    none => problems.push(:unreadable_ceiling)
  }

  if not @budget.is_blank() and parse_price(@budget) is none { problems.push(:unreadable_budget) }
  problems
}

// It's none if it has no position, or a price can't be read. The register gives the entry its
// household when it's saved.
pub fn EntryDraft.entry(self) -> Buyer? {
  claim if result is some(buyer) { @position == some(buyer.position) }

  if @problems().has(:unreadable_budget) { return none }
  Buyer {
    household: 0,
    name: unicode.trim(@name).words().list().join(" "),
    phone: unicode.trim(@phone),
    position: try @position,
    ceiling: try parse_price(@ceiling),
    deal_breakers: @needs_of(:deal_breaker),
    wishes: @needs_of(:wish),
  }
}
