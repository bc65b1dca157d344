// A slow, plain version of README.md's rules. It uses the rules' types and none of their functions,
// so that a slip in one of those isn't in here too.
import ./buyers { Buyer, Viewing }
import ./feedback { Feedback }
import ./house { Area, Feature, House, Kind, Price }
import ./lessons { Lesson }
import ./matching { Switch }
import ./needs { Need, Topic }

// A viewing that doesn't count on one point. It goes by its remark, so those have to differ.
pub data Aside { household: Int, remark: Text, topic: Topic }

// All that's known about one household.
pub data File {
  id: Int,
  ceiling: Price = 5_000_000,
  readiness: Int = 0,
  deal_breakers: List<Need> = [],
  wishes: List<Need> = [],
  viewings: List<Viewing> = [],
  lessons: List<Lesson> = [],
  set_aside: List<Aside> = [],
  is_looking: Bool = true,
  visits: List<Viewing> = [],  // Every viewing, repeats and all, in the order of logging.
  recent: List<Viewing> = [],  // Those since the house on the desk was taken on, or brought to it.
}

const readiest_first = ["cash", "first_time", "renting", "sale_agreed", "on_market", "unlisted"]

pub fn File.must_sell(self) -> Bool {
  readiest_first[@readiness] is "sale_agreed" | "on_market" | "unlisted"
}

// `logged` is in the order in which she first logged it, and `listing` is the one on the desk.
// `brought` has the remarks of the viewings that a correction has carried since that was taken on.
pub fn files(
  register: [Buyer],
  logged: [Feedback],
  listing: Int,
  set_aside: [Aside] = [],
  stopped: [Int] = [],
  brought: [Text] = [],
) -> List<File> {
  var found = Map<Int, File>()
  for buyer in register {
    edit file = found.get_or_insert(buyer.household, File { id: buyer.household })
    file.ceiling = min(file.ceiling, buyer.ceiling)
    readiness = readiest_first.find(buyer.position.name) else panic("an unknown position")
    file.readiness = max(file.readiness, readiness)
    for need in buyer.deal_breakers { add_once(edit file.deal_breakers, need) }
    for need in buyer.wishes { add_once(edit file.wishes, need) }
    for viewing in buyer.viewings { add_once(edit file.viewings, viewing) }
    file.visits += buyer.viewings
  }

  for entry in logged {
    if edit found.get(entry.household) is some(file) {
      add_once(edit file.viewings, entry.viewing)
      file.visits.push(entry.viewing)
      if entry.viewing.visit?.listing == listing or brought.has(entry.viewing.remark) {
        file.recent.push(entry.viewing)
      }
    }
  }

  found.values().map(file => {
    var wishes = List<Need>()
    for wish in file.wishes {
      joint = as_one(file.wishes.filter(other => subject(other) == subject(wish)))
      if not file.deal_breakers.has(joint) { add_once(edit wishes, joint) }
    }

    merged = File {
      ..file,
      wishes,
      set_aside: set_aside.filter(aside => aside.household == file.id),
      is_looking: not stopped.has(file.id),
    }

    File { ..merged, lessons: lessons(merged) }
  })
}

// These wishes are all on one point. An area or a type is shared if every one of them names it.
fn as_one(wishes: [Need]) -> Need {
  var strictest = copy wishes[0]
  var areas = Map<Area, Int>(), kinds = Map<Kind, Int>()
  for wish in wishes {
    match wish {
      :bedrooms(least) => if strictest is :bedrooms(other) and least > other { strictest = wish }
      :budget(most) => if strictest is :budget(other) and most < other { strictest = wish }
      :area(named) => for area in named { areas.get_or_insert(area, 0) += 1 }
      :kind(named) => for kind in named { kinds.get_or_insert(kind, 0) += 1 }
      :feature(_) => {}
    }
  }

  if areas.values().has(wishes.size) { areas.retain((_, votes) => votes == wishes.size) }
  if kinds.values().has(wishes.size) { kinds.retain((_, votes) => votes == wishes.size) }
  match subject(strictest) {
    :area => :area(areas.keys())
    :kind => :kind(kinds.keys())
    else => strictest
  }
}

fn add_once<T: Equal + Copy>(edit items: List<T>, item: T) {
  from item

  if not items.has(item) { items.push(item) }
}

fn meets(house: House, price: Price, need: Need) -> Bool {
  match need {
    :bedrooms(least) => least <= house.bedrooms
    :area(areas) => areas.any(area => area == house.area)
    :kind(kinds) => kinds.any(kind => kind == house.kind)
    :feature(wanted) => house.features.any(feature => feature == wanted)
    :budget(most) => most >= price
  }
}

fn subject(need: Need) -> Topic {
  match need {
    :bedrooms(_) => :bedrooms
    :area(_) => :area
    :kind(_) => :kind
    :feature(feature) => :feature(feature)
    :budget(_) => :price
  }
}

fn fell_short(viewing: Viewing, need: Need) -> Bool {
  match viewing.reaction {
    :offered(amount) => not meets(viewing.house, amount, need)
    else => not meets(viewing.house, viewing.asking, need)
  }
}

fn is_explained(viewing: Viewing, need: Need, others: [Need]) -> Bool {
  others.any(other => subject(other) == subject(need) and fell_short(viewing, other))
}

fn heeded(file: File, need: Need) -> List<Viewing> {
  file.viewings.filter(viewing => {
    not file.set_aside.any(aside => aside.remark == viewing.remark and aside.topic == subject(need))
  })
}

fn offers(file: File, need: Need) -> List<Viewing> {
  heeded(file, need)
    .filter(viewing => viewing.reaction is :offered(_) and fell_short(viewing, need))
}

fn rejections(file: File, need: Need, explanations: [Need]) -> List<Viewing> {
  var counted = List<Viewing>()
  for viewing in heeded(file, need) {
    :rejected(reasons) = viewing.reaction else continue
    if not reasons.has(subject(need)) or not fell_short(viewing, need) { continue }
    if is_explained(viewing, need, explanations) { continue }
    if offers(file, need).any(offer => offer.date >= viewing.date) { continue }
    counted.push(viewing)
  }

  counted
}

// This is enough for the addresses that the tests use.
pub fn place(house: House) -> Text { house.address.lower_ascii().replace(" ", "") }

// Whether a viewing that she logged is of the house on the desk.
pub fn is_of(entry: Feedback, house: House, listing: Int, brought: [Text]) -> Bool {
  is_recent = entry.viewing.visit?.listing == listing or brought.has(entry.viewing.remark)
  place(entry.viewing.house) == place(house) and (place(house) != "" or is_recent)
}

fn house_count(viewings: [Viewing]) -> Int {
  Set.of(viewings.map(viewing => place(viewing.house))).size
}

fn lessons(file: File) -> List<Lesson> {
  var drawn = List<Lesson>()
  limits = file.deal_breakers + [Need.budget(file.ceiling)]
  for need in file.wishes {
    against = rejections(file, need, limits)
    var despite = offers(file, need)
      .filter(offer => subject(need) == :price or not is_explained(offer, need, limits))
    contradictions = against.filter(
      rejection => despite.any(offer => goes_as_far(offer, need, rejection.house, rejection.asking))
    )
    if house_count(contradictions) >= 2 {
      for rejection in contradictions {
        despite.retain(offer => not goes_as_far(offer, need, rejection.house, rejection.asking))
      }
    }

    if despite.size >= 1 {
      drawn.push(Lesson { need, shift: :loosened, evidence: despite })
    }

    if house_count(against) >= 2 {
      drawn.push(Lesson { need, shift: :tightened, evidence: against })
    }
  }

  for need in possible_needs() {
    against = rejections(file, need, limits + file.wishes).filter(viewing => match need {
      :bedrooms(least) => viewing.house.bedrooms == least - 1
      else => true
    })

    if house_count(against) >= 2 {
      drawn.push(Lesson { need, shift: :revealed, evidence: against })
    }
  }

  drawn
}

// Every need that could be revealed.
fn possible_needs() -> List<Need> {
  var needs = List<Need>()
  for least in 2..=6 { needs.push(:bedrooms(least)) }
  for shunned in Area.all { needs.push(:area(Area.all.filter(area => area != shunned))) }
  for shunned in Kind.all { needs.push(:kind(Kind.all.filter(kind => kind != shunned))) }
  for feature in Feature.all { needs.push(:feature(feature)) }
  needs
}

fn goes_as_far(offer: Viewing, need: Need, house: House, price: Price) -> Bool {
  match need {
    :bedrooms(_) => offer.house.bedrooms <= house.bedrooms
    :area(_) => offer.house.area == house.area
    :kind(_) => offer.house.kind == house.kind
    :feature(_) => true
    :budget(_) => offer.reaction is :offered(amount) and amount >= price
  }
}

fn File.latest_visit(self, house: House) -> Viewing? {
  var latest: Viewing? = none
  for visit in if place(house) == "" { @recent } else { @visits } {
    if place(visit.house) != place(house) { continue }
    if latest is some(other) and other.date > visit.date { continue }
    latest = visit
  }

  latest
}

pub fn File.is_put_off(self, house: House, price: Price) -> Bool {
  visit = @latest_visit(house) else return false
  match visit.reaction {
    :rejected([:price]) => price + 10_000 > visit.asking
    :rejected(_) => true
    :liked | :offered(_) => false
  }
}

pub fn File.cut_since_rejection(self, house: House, price: Price) -> Int? {
  visit = try @latest_visit(house)
  if visit.reaction is :rejected(_) { visit.asking - price } else { none }
}

// How many wishes they'd give up, or none if the house doesn't suit them.
pub fn File.compromises(self, off: [Switch], house: House, price: Price) -> Int? {
  if not @is_looking or @is_put_off(house, price) { return none }
  if price > @ceiling or @deal_breakers.any(need => not meets(house, price, need)) { return none }

  var missed = @wishes.filter(wish => not meets(house, price, wish))
  var insisted = List<Need>(), excused = List<Need>()
  for lesson in @lessons {
    if off.has(Switch { household: @id, need: lesson.need, shift: lesson.shift }) { continue }
    if meets(house, price, lesson.need) { continue }
    if lesson.shift != :loosened {
      insisted.push(lesson.need)
    } else if lesson.evidence.any(offer => goes_as_far(offer, lesson.need, house, price)) {
      excused.push(lesson.need)
    }
  }

  if insisted.any(need => not excused.has(need)) { return none }
  missed.retain(wish => not excused.has(wish))
  if missed.size <= 1 { missed.size } else { none }
}

// A household can only drop away at a sum that it has named, or £10,000 below one that it saw.
pub fn File.limit(self, off: [Switch], house: House) -> Price? {
  var sums: List<Price> = [@ceiling]
  for need in @deal_breakers + @wishes {
    if need is :budget(most) { sums.push(most) }
  }

  for viewing in @viewings {
    if viewing.reaction is :offered(amount) { sums.push(amount) }
    if viewing.asking >= 10_000 { sums.push(viewing.asking - 10_000) }
  }

  sums.filter(sum => @compromises(off, house, sum) is not none).max()
}

// The households to ring, in order.
pub fn calls(among: [File], off: [Switch], house: House, price: Price) -> List<Int> {
  var ranked = List<(Int, Int, Int, Int, Int)>()
  for at, file in among {
    given_up = file.compromises(off, house, price) else continue
    limit = file.limit(off, house) else panic("a household that's suited has a limit")
    ranked.push((given_up, file.readiness, -limit, at, file.id))
  }

  ranked.sorted().map(rank => rank.4)
}

// The register as she has kept it, by hand.
pub data Kept { entries: List<Buyer>, set_aside: List<Aside> = [], stopped: List<Int> = [] }

pub fn Kept.members(self, id: Int) -> List<Buyer> {
  @entries.filter(buyer => buyer.household == id)
}

// Where each of a household's entries is in the register.
fn Kept.places(self, id: Int) -> List<Int> {
  List.filled_by(@entries.size, at => at).filter(at => @entries[at].household == id)
}

pub fn Kept.change(edit self, id: Int, member: Int, entry: Buyer) {
  @entries[@places(id)[member]] = entry
}

// `logged` has all that she has logged so far, including what an Undo could bring back.
pub fn Kept.restate(edit self, id: Int, topic: Topic, logged: [Feedback]) {
  viewings = @members(id).flat_map(buyer => buyer.viewings)
    + logged.filter(entry => entry.household == id).map(entry => entry.viewing)
  for viewing in viewings {
    @set_aside.push(Aside { household: id, remark: viewing.remark, topic })
  }
}

pub fn Kept.count_again(edit self, id: Int, topic: Topic) {
  @set_aside.retain(aside => aside.household != id or aside.topic != topic)
}

pub fn Kept.remove_partner(edit self, id: Int, member: Int) {
  (places, both) = (@places(id), @members(id))
  @entries[places[0]] = Buyer { ..both[1 - member], viewings: both[0].viewings + both[1].viewings }
  @entries.remove(places[1])
}

// Returns whether they're now looking.
pub fn Kept.flip_looking(edit self, id: Int) -> Bool {
  if @stopped.find(id) is some(at) { @stopped.remove(at) } else { @stopped.push(id) }
  not @stopped.has(id)
}
