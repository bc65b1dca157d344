import random { Rng }
import ./buyers { Position, Reaction }
import ./fixtures { buyer, logged_in, pick, seen, semi }
import ./house { Area, Feature, Kind }
import ./lessons { Lesson, Shift }
import ./model { Kept }
import ./needs { Need, Topic }

// Everything is drawn from a few values, so that ties, repeats and near misses are common.
const prices: List<Price> = [0, 400_000, 400_001, 450_000, 450_001, 500_000, 5_000_000]

const addresses: List<Text> = [
  "1 High Street", " 1 high  street", "2 High Street", "3 Low Road", "",
]

const areas: List<Area> = [:riverside, :station]
const kinds: List<Kind> = [:semi, :flat]
const features: List<Feature> = [:garden, :study]
const topics: List<Topic> = [:bedrooms, :area, :kind, :feature(:garden), :feature(:study), :price]

fn some_house(edit rng: Rng) -> House {
  House {
    address: pick(edit rng, addresses),
    area: pick(edit rng, areas),
    kind: pick(edit rng, kinds),
    bedrooms: 2 + rng.below(3),
    features: features.filter(_ => rng.chance(0.6)),
  }
}

fn some_need(edit rng: Rng) -> Need {
  match rng.below(5) {
    0 => :bedrooms(3 + rng.below(2))
    1 => :area([pick(edit rng, areas)] + [Area.villages, :old_town].filter(_ => rng.chance(0.3)))
    2 => :kind([pick(edit rng, kinds)] + [Kind.cottage, :terrace].filter(_ => rng.chance(0.3)))
    3 => :feature(pick(edit rng, features))
    else => :budget(pick(edit rng, prices))
  }
}

fn some_viewing(edit rng: Rng) -> Viewing {
  reaction: Reaction = match rng.below(6) {
    0 => :liked
    1 | 2 => :offered(pick(edit rng, prices))
    3 if rng.chance(0.5) => :rejected([:price])
    else => :rejected(topics.filter(_ => rng.chance(0.4)))
  }

  house = some_house(edit rng)
  Viewing { ..seen(1 + rng.below(4), house, reaction, asking: pick(edit rng, prices)), house }
}

fn some_buyer(edit rng: Rng) -> Buyer {
  entry = buyer(
    household: rng.below(8),
    ceiling: pick(edit rng, prices[1..]),
    deal_breakers: List.filled_by(rng.below(4) / 2, _ => some_need(edit rng)),
    wishes: List.filled_by(rng.below(4), _ => some_need(edit rng)),
    viewings: List.filled_by(rng.below(5), _ => some_viewing(edit rng)),
  )
  Buyer { ..entry, position: pick(edit rng, Position.all) }
}

// Someone who offers despite a wish and then turns houses down for it, which is rare by chance.
fn some_waverer(edit rng: Rng) -> Buyer {
  wish = pick(edit rng, [Need.bedrooms(5), :area([:old_town]), :kind([:cottage]), :budget(0)])
  viewings = List.filled_by(4 + rng.below(3), at => {
    price = pick(edit rng, prices[1..6])
    reaction: Reaction = if at < 2 { :offered(price) } else { :rejected([wish.topic()]) }
    Viewing { ..seen(1 + at, semi(), reaction, asking: price), house: some_house(edit rng) }
  })

  buyer(household: 8, wishes: [wish], viewings: viewings)
}

// The log is drawn in any order, and its listings say what came first.
fn model_files(register: [Buyer], desk: Desk) -> List<model.File> {
  model.files(register, desk.logged.sorted_by(entry => entry.visit().listing), desk.listing)
}

// A register, and a desk with feedback and about a quarter of the lessons switched off.
fn some_work(seed: u32) -> (List<Buyer>, Desk) {
  var rng = random.new(seed)
  register = List.filled_by(rng.below(12), _ => some_buyer(edit rng)) + [some_waverer(edit rng)]
  var desk = Desk { house: some_house(edit rng), price: pick(edit rng, prices) }
  for _ in 0..rng.below(8) {
    (listing, household) = (rng.below(3), rng.below(9))
    desk.logged.push(logged_in(listing, household, some_viewing(edit rng)))
  }

  for file in model_files(register, desk) {
    for lesson in file.lessons {
      switch = Switch { household: file.id, need: lesson.need, shift: lesson.shift }
      if rng.chance(0.25) { desk.switched_off.push(switch) }
    }
  }

  (register, desk)
}

fn has_same_items<T: Equal>(one: [T], other: [T]) -> Bool {
  one.size == other.size and one.all(item => other.has(item)) and other.all(item => one.has(item))
}

fn is_same_lesson(one: Lesson, other: Lesson) -> Bool {
  one.need == other.need
    and one.shift == other.shift
    and has_same_items(one.evidence, other.evidence)
}

test "the lessons, limits and calls are those of a plain model" (seed: u32) {
  (register, desk) = some_work(seed)
  (files, prospects) = (model_files(register, desk), desk.prospects(register))
  expect prospects.map(prospect => prospect.id) == files.map(file => file.id)
  for at, file in files {
    learned = prospects[at].learned
    expect learned.size == file.lessons.size
    for due in file.lessons { expect learned.any(lesson => is_same_lesson(lesson, due)) }
    expect prospects[at].limit == file.limit(desk.switched_off, desk.house)
    expect prospects[at].stated_limit
      == model.File { ..file, lessons: [], visits: [], recent: [] }.limit([], desk.house)
  }

  for price in prices {
    expect Desk { ..desk, price }.calls(register).map(call => call.id)
      == model.calls(files, desk.switched_off, desk.house, price)
  }
}

test "the drawn registers have plenty of each kind of lesson, and of calls" {
  var shifts = List<Shift>(), called = 0
  for seed in 0..50 {
    (register, desk) = some_work(u32(seed))
    called += desk.calls(register).size
    for prospect in desk.prospects(register) {
      shifts += prospect.learned.map(lesson => lesson.shift)
    }
  }

  expect called >= 25
  for kind in Shift.all { expect shifts.count(shift => shift == kind) >= 10 }
}

test "the drawn registers have plenty of wishes that are both loosened and tightened" {
  both = List.filled_by(100, seed => u32(seed)).sum(seed => {
    (register, desk) = some_work(seed)
    model_files(register, desk).count(
      file => file.wishes.any(wish => file.lessons.count(lesson => lesson.need == wish) == 2)
    )
  })

  expect both >= 10
}

test "the drawn registers have plenty who turned the house down, for its price and otherwise" {
  var for_good = 0, until_a_cut = 0
  for seed in 0..100 {
    (register, desk) = some_work(u32(seed))
    for file in model_files(register, desk) {
      if not file.is_put_off(desk.house, 5_000_000) { continue }
      if file.is_put_off(desk.house, 0) { for_good += 1 } else { until_a_cut += 1 }
    }
  }

  expect for_good >= 20 and until_a_cut >= 10
}

test "saved work reads back as it was" (seed: u32) {
  (register, drawn) = some_work(seed)
  var desk = copy drawn
  desk.saturday.record_refusal(2)
  desk.take_on(drawn.house, drawn.price)
  desk.saturday.record_refusal(1)
  desk.fill(register)
  everyone = List.filled_by(9, household => buyer(household: household))
  expect read_desk(json.encode(desk), everyone) == some(desk)
}

data Removed { removal: Removal, due: Feedback }

// Makes changes both at a desk and by hand, so that the two can be compared.
data Session {
  register: List<Buyer>,
  desk: Desk,
  kept: Kept,
  said: List<Feedback> = [],  // What the desk should have logged.
  ever_said: List<Feedback> = [],
  removals: List<Removed> = [],
  brought: List<Text> = [],
  serial: Int = 0,
}

fn Session.unique_text(edit self) -> Text {
  @serial += 1
  "{@serial}"
}

fn Session.some_entry(edit self, edit rng: Rng, id: Int) -> Buyer {
  var entry = Buyer { ..buyer(household: id), phone: @unique_text() }
  for _ in 0..4 { _ = restate(edit entry, edit rng) }
  entry
}

// Changes at most one point, and returns it if it did.
fn restate(edit entry: Buyer, edit rng: Rng) -> Topic? {
  before = copy entry
  need = some_need(edit rng)
  entry.wishes.retain(other => other.topic() != need.topic())
  entry.deal_breakers.retain(other => other.topic() != need.topic())
  if need is :budget(most) {
    entry.ceiling = max(most, pick(edit rng, prices))
    entry.wishes.push(need)
  } else if rng.chance(0.6) {
    entry.wishes.push(need)
  } else if rng.chance(0.3) {
    entry.deal_breakers.push(need)
  }

  is_same = entry.ceiling == before.ceiling
    and has_same_items(entry.wishes, before.wishes)
    and has_same_items(entry.deal_breakers, before.deal_breakers)
  if is_same { entry = before }
  if is_same { none } else { need.topic() }
}

fn Session.change_the_register(edit self, edit rng: Rng, id: Int) {
  members = @kept.members(id)
  at = rng.below(members.size)
  opened = @desk.households(@register)[id - 1].members[at]
  match rng.below(10) {
    0..=4 => {
      var entry = Buyer { ..members[at], position: pick(edit rng, Position.all) }
      for _ in 0..rng.below(2) {
        if restate(edit entry, edit rng) is some(topic) { @kept.restate(id, topic, @ever_said) }
      }

      @kept.change(id, at, entry)
      @desk.amend(@register, id, :change_entry(opened, entry, seen(1, semi(), :liked).date))
    }
    5 | 6 if members.size == 1 => {
      partner = @some_entry(edit rng, id)
      @kept.entries.push(partner)
      @desk.amend(@register, id, :add_partner(partner))
    }
    5 | 6 => {
      @kept.remove_partner(id, at)
      @desk.amend(@register, id, :remove_partner(opened.number))
    }
    7 => @desk.amend(@register, id, :set_looking(@kept.flip_looking(id)))
    8 => {
      topic = pick(edit rng, topics)
      @kept.count_again(id, topic)
      @desk.amend(@register, id, :count_again(topic))
    }
    else => {
      entry = @some_entry(edit rng, @desk.households(@register).size + 1)
      @kept.entries.push(entry)
      @desk.add_buyer(@register, entry)
    }
  }
}

// Logs a viewing of the house on the desk, perhaps at a new booking, or edits it or removes it.
fn Session.give_feedback(edit self, edit rng: Rng, id: Int) {
  if rng.chance(0.3) {
    @desk.saturday.cancel(id)
    @desk.book(id)
    expect not @desk.came_to_latest_booking(id)
  }

  (earlier, booking) = (@desk.feedback_from(id), @desk.saturday.booking_number(id))
  remark = earlier?.remark else @unique_text()
  @said.retain(entry => entry.viewing.remark != remark)
  if earlier is some(viewing) and rng.chance(0.4) {
    due = logged_in(@desk.listing, id, viewing, booking: booking)
    @removals.push(Removed { removal: @desk.remove_feedback(id, due.viewing), due })
    return
  }

  viewing = Viewing { ..some_viewing(edit rng), house: @desk.house, remark }
  given = logged_in(@desk.listing, id, viewing, booking: booking)
  @said.push(given)
  @ever_said.push(given)
  @desk.save_form(@desk.off_desk(given), earlier is not none)
}

fn Session.undo(edit self) {
  Removed { removal, due } = @removals.pop() else return
  if @desk.restore_feedback(removal) { @said.push(due) }
}

fn Session.take_on(edit self, house: House, price: Price) {
  @brought.clear()
  @desk.take_on(house, price)
}

// Every viewing of the house moves, whether it's in a file or waiting for an Undo.
fn Session.correct(edit self, address: Str) {
  moved = (@said + @removals.map(removed => removed.due))
    .filter(entry => model.is_of(entry, @desk.house, @desk.listing, @brought))
    .map(entry => entry.viewing.remark)
  for edit entry in @said {
    if moved.has(entry.viewing.remark) { entry.viewing.house.address = address }
  }

  for edit removed in @removals {
    if moved.has(removed.due.viewing.remark) { removed.due.viewing.house.address = address }
  }

  @brought += moved
  @desk.correct_address(address)
}

fn addresses_of(logged: [Feedback]) -> List<(Text, Text)> {
  logged.map(entry => (entry.viewing.remark, model.place(entry.viewing.house))).sorted()
}

fn remarks(viewings: [Viewing]) -> List<Text> { viewings.map(viewing => viewing.remark).sorted() }

fn Session.check(self) {
  expect addresses_of(@desk.logged) == addresses_of(@said)
  in_order = @said.sorted_by(
    entry => @ever_said.find_where(first => first.viewing.remark == entry.viewing.remark)
      else panic("it was said")
  )
  files = model.files(
    @kept.entries,
    in_order,
    @desk.listing,
    set_aside: @kept.set_aside,
    stopped: @kept.stopped,
    brought: @brought,
  )
  prospects = @desk.prospects(@register)
  expect prospects.map(prospect => prospect.id) == files.map(file => file.id)
  for at, file in files {
    expect remarks(prospects[at].profile.household.viewings()) == remarks(file.viewings)
    expect has_same_items(
      prospects[at].learned.map(lesson => (lesson.need, lesson.shift, remarks(lesson.evidence))),
      file.lessons.map(lesson => (lesson.need, lesson.shift, remarks(lesson.evidence))),
    )
    expect prospects[at].limit == file.limit([], @desk.house)
  }

  expect call_list(prospects, @desk.house, @desk.price).map(call => call.id)
    == model.calls(files, [], @desk.house, @desk.price)
}

fn Session.new(edit rng: Rng) -> Session {
  desk = Desk { house: some_house(edit rng), price: 400_000 }
  var session = Session { register: [], desk, kept: Kept { entries: [] } }
  for (id, number) in [(1, 1), (2, 1), (1, 2)] {
    entry = session.some_entry(edit rng, id)
    viewings =
      List.filled_by(4, _ => Viewing { ..some_viewing(edit rng), remark: session.unique_text() })
    session.register.push(Buyer { ..entry, number, viewings })
  }

  session.kept.entries = session.register
  session
}

test "the register keeps to the model, whatever is changed, logged, edited, corrected or undone" (
  seed: u32,
) {
  var rng = random.new(seed)
  var session = Session(edit rng)
  for _ in 0..40 {
    id = 1 + rng.below(min(3, session.desk.households(session.register).size))
    match rng.below(14) {
      0..=4 => session.change_the_register(edit rng, id)
      5..=8 => session.give_feedback(edit rng, id)
      9 => session.undo()
      10 | 11 => session.correct(pick(edit rng, addresses))
      else => session.take_on(some_house(edit rng), pick(edit rng, prices))
    }

    session.check()
  }

  expect read_desk(json.encode(session.desk), session.register) == some(session.desk)
}

// Logs a viewing of the house on the desk, always on the same day.
fn log_visit(edit desk: Desk, reaction: Reaction, household: Int = 1) -> Feedback {
  viewing = Viewing { ..seen(1, semi(), reaction), house: desk.house }
  given = logged_in(desk.listing, household, viewing)
  desk.log_feedback(given)
  given
}

fn latest_reaction(desk: Desk, register: [Buyer] = [buyer()]) -> Reaction? {
  desk.prospects(register)[0].profile.last_viewing_on_file?.reaction
}

test "of one day's viewings the last logged is the latest, even if it repeats the first" {
  var desk = Desk { house: semi(), price: 400_000 }
  for reaction in [Reaction.rejected([:area]), :liked, :rejected([:area]), :liked] {
    desk.take_on(semi(), 400_000)
    _ = log_visit(edit desk, reaction)
    expect latest_reaction(desk) == some(reaction)
  }
}

test "what she logs is later than that day's viewing in either partner's entry" {
  var desk = Desk { house: semi(), price: 400_000 }
  liked = Viewing { ..log_visit(edit desk, :rejected([])).viewing, reaction: :liked, visit: none }
  register = each([buyer(viewings: [liked]), buyer()], [buyer(), buyer(viewings: [liked])])
  expect latest_reaction(desk, register: register) == some(:rejected([]))
}

test "neither an edit nor an Undo makes a viewing the latest of its day" {
  var desk = Desk { house: semi(), price: 400_000 }
  other = log_visit(edit desk, :liked, household: 2)
  first = log_visit(edit desk, :rejected([:area]))
  var removals = List<Removal>()
  is_undone = each(false, true)
  if is_undone {
    for entry in [first, other] {
      removals.push(desk.remove_feedback(entry.household, entry.viewing))
    }
  }

  desk.take_on(semi(), 400_000)
  _ = log_visit(edit desk, :liked)
  if is_undone { expect desk.restore_feedback(removals[0]) } else { desk.log_feedback(first) }

  expect latest_reaction(desk) == some(:liked)
}

// There's so little to choose from that most of these are just like an earlier one.
test "a file has a viewing for every visit, whatever is booked again or corrected" (seed: u32) {
  var rng = random.new(seed)
  var desk = Desk { house: semi(), price: 400_000 }, visits = 0
  for _ in 0..20 {
    match rng.below(8) {
      0 => desk.take_on(semi(address: pick(edit rng, addresses)), 400_000)
      1 => desk.correct_address(pick(edit rng, addresses))
      2 => if rng.choice(desk.files([buyer()])[0].viewings()) is some(viewing) {
        _ = desk.remove_feedback(1, viewing)
        visits -= 1
      }
      else => {
        if rng.chance(0.5) { desk.saturday.cancel(1) }
        desk.book(1)
        if not desk.came_to_latest_booking(1) { visits += 1 }
        var given = desk.draft_feedback(1, seen(1, semi(), :liked).date)
        given.viewing.asking = pick(edit rng, prices[1..3])
        desk.log_feedback(given)
      }
    }

    expect desk.files([buyer()])[0].viewings().size == visits
  }
}
