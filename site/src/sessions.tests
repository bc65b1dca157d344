// Compares the page with the plain model, for generated saved work and generated sessions.
import json
import random { Rng }
import test_tabs { BrowserTab, css, open_tab }
import time { Date }
import ./lesson_words
import ./rules/buyers { Buyer, Position, Reaction, Viewing, Visit }
import ./rules/feedback { Feedback }
import ./rules/fixtures { logged_in, pick }
import ./rules/house { Area, Feature, House, Kind, Price }
import ./rules/households { Household }
import ./rules/matching { Switch }
import ./rules/model { File, Kept }
import ./rules/needs { Need, Topic }
import ./rules/work { Desk }
import ./town/homes { Listing }
import ./town/register
import ./views/steps {
  change_time, close_file, fill_in, open_file, open_file_from_diary, start_adding,
}
import ./words { pounds }

with test_tabs

data SaidNo { listing: Int, household: Int, address: Text }

// What the page should have, kept by hand and without the rules' functions.
data Expected {
  house: House,
  price: Price,
  off: List<Switch> = [],
  slots: List<Int?> = [none, none, none, none, none, none],
  told: Map<Int, Price> = Map(),  // The price that each household was given when it was booked.
  to_come: Set<Int> = Set(),      // Those who have been booked since their last feedback.
  said_no: List<SaidNo> = [],
  listing: Int = 0,
  logged: List<Feedback> = [],
  brought: List<Text> = [],
  kept: Kept = Kept { entries: register.entries },
}

fn Expected.files(self) -> List<File> {
  model.files(
    @kept.entries,
    @logged,
    @listing,
    set_aside: @kept.set_aside,
    stopped: @kept.stopped,
    brought: @brought,
  )
}

fn Expected.is_at(self, viewing: Viewing) -> Bool {
  viewing.house.address.equals_no_case_ascii(@house.address)
}

fn Expected.has_seen(self, file: File) -> Bool {
  (if @house.address == "" { file.recent } else { file.viewings }).any(viewing => @is_at(viewing))
}

fn Expected.to_carry(self) -> List<Text> {
  @logged
    .filter(entry => model.is_of(entry, @house, @listing, @brought))
    .map(entry => entry.viewing.remark)
}

fn Expected.has_refusal(self, id: Int) -> Bool {
  @said_no.any(no => no.household == id and no.address.equals_no_case_ascii(@house.address))
}

fn Expected.take_on(edit self, house: House, price: Price) {
  (@house, @price, @listing) = (house, price, @listing + 1)
  @slots.fill(none)
  @brought.clear()
  @said_no.retain(no => no.address != "")
}

fn Expected.correct(edit self, address: Str) {
  var carried = List<SaidNo>()
  for no in @said_no {
    if no.address.equals_no_case_ascii(@house.address) {
      carried.push(SaidNo { listing: @listing, household: no.household, address })
    }
  }

  @said_no = @said_no.filter(no => no.listing != @listing) + carried
  moved = @to_carry()
  for edit entry in @logged {
    if moved.has(entry.viewing.remark) { entry.viewing.house.address = address }
  }

  @brought += moved
  @house.address = address
}

fn Expected.has_viewed(self, id: Int) -> Bool {
  @logged.any(
    entry => entry.household == id
      and entry.viewing.visit?.listing == @listing
      and @is_at(entry.viewing)
  )
}

fn Expected.has_come(self, id: Int) -> Bool { @has_viewed(id) and not @to_come.has(id) }

fn Expected.book(edit self, id: Int, slot: Int) {
  @slots[slot] = id
  @told[id] = @price
  _ = @to_come.add(id)
}

fn Expected.filled(self, files: [File], price: Price) -> List<Int?> {
  var slots = copy @slots
  for id in model.calls(files, @off, @house, price) {
    if slots.has(some(id)) or @has_refusal(id) or @has_viewed(id) { continue }
    if @has_seen(files[id - 1]) { continue }
    if slots.find(none) is some(free) { slots[free] = id }
  }

  slots
}

fn Expected.lapsed(self, files: [File], price: Price) -> List<Int> {
  suited = model.calls(files, @off, @house, price)
  @slots.filter_map(holder => holder).filter(id => not suited.has(id) and not @has_come(id))
}

fn Expected.full_name(self, id: Int) -> Text { words.full_name(@household(id)) }

fn Expected.surname(self, id: Int) -> Text { words.surname(@household(id)) }

fn Expected.household(self, id: Int) -> Household { Household { id, members: @kept.members(id) } }

fn cited_name(house: House) -> Text {
  if house.address.is_blank() { "A {words.outline(house)}" } else { house.address }
}

// Each card says who to ring and who must sell, and has each inference's citations and switch.
fn check_cards(tab: BrowserTab, called: [File], expected: Expected) {
  expect tab.texts(css(".call .phone"))
    == called.map(file => expected.kept.members(file.id)[0].phone)
  expect tab.texts(css(".call:has(.position.warning) h3"))
    == called.filter(file => file.must_sell()).map(file => expected.full_name(file.id))

  var cited = List<Text>(), labels = List<Text>()
  for file in called {
    for lesson in file.lessons {
      cited += lesson.evidence.map(viewing => cited_name(viewing.house))
      is_off =
        expected.off.has(Switch { household: file.id, need: lesson.need, shift: lesson.shift })
      labels.push(match lesson.shift {
        _ if is_off => "Switched off"
        :loosened => "Loosened"
        :tightened => "Tightened"
        :revealed => "Unspoken"
      })
    }
  }

  expect tab.texts(css(".call .citation b")).sorted() == cited.sorted()
  expect tab.texts(css(".call .lesson label small")).sorted() == labels.sorted()
}

// Every call's answer can be recorded or taken back, whether or not they've seen the house.
fn check_buttons(tab: BrowserTab, calls: [Int], expected: Expected) {
  booked = calls.filter(id => expected.slots.has(some(id)))
  refused = calls.filter(id => not booked.has(id) and expected.has_refusal(id))
  waiting = calls.filter(id => not booked.has(id) and not refused.has(id))
  bookable = waiting.filter(_ => expected.slots.has(none))
  for (label, ids) in [("Cancel", booked), ("Ask", refused), ("Not", waiting), ("Book", bookable)] {
    expect tab.texts(css(".call:has(.outcome [aria-label^={label}]) h3"))
      == ids.map(id => expected.full_name(id))
  }
}

fn check_page(tab: BrowserTab, expected: Expected) {
  (files, off, house) = (expected.files(), expected.off, expected.house)
  calls = model.calls(files, off, house, expected.price)
  expect tab.texts(css(".call h3")) == calls.map(id => expected.full_name(id))
  check_cards(tab, calls.map(id => files[id - 1]), expected)
  saw_it_before = calls.filter(id => expected.has_seen(files[id - 1]) and not expected.has_come(id))
  expect tab.texts(css(".call:has(.seen) h3")) == saw_it_before.map(id => expected.full_name(id))

  cuts = calls.filter_map(id => files[id - 1].cut_since_rejection(house, expected.price))
  expect tab.texts(css(".call .verdict"))
      .filter_map(text => text.cut_text("It's now ").1.map(rest => Text(rest.cut(' ').0)))
    == cuts.map(cut => pounds(cut))

  check_buttons(tab, calls, expected)

  bars = files
    .filter_map(file => file.limit(off, house).map(limit => (file.id, limit)))
    .sorted_by(bar => -bar.1)
  expect tab.texts(css(".rung .name")) == bars.map(bar => expected.surname(bar.0))
  expect tab.texts(css(".rung .amount")) == bars.map(bar => pounds(bar.1))
  expect tab.count(css(".rung:not(.out)")) == calls.size

  expect tab.texts(css(".visitor b"))
    == expected.slots.filter_map(holder => holder.map(id => expected.surname(id)))
  expect tab.texts(css(".feedback")).map(text => text != "Log feedback")
    == expected.slots.filter_map(holder => holder.map(id => expected.has_come(id)))
  expect tab.texts(css(".lapsed b"))
    == expected.lapsed(files, expected.price).map(id => expected.surname(id))
  expect tab.is_disabled("Fill from the call list")
    == (expected.filled(files, expected.price) == expected.slots)

  // Try filling at the end of each bar, and at a price beyond them all, for which none is offered.
  most = ([5_000_000] + bars.map(bar => Int(bar.1))).first_where(price => {
    not expected.filled(files, price).has(none) and expected.lapsed(files, price).is_empty()
  })

  offered = tab.texts(css(".threshold")).filter(text => text.starts_with("The most"))
  if most is some(price) and price < 5_000_000 {
    expect offered == ["The most that can fill Saturday is {pounds(price)}"]
  } else {
    expect offered == []
  }
}

// The visits aren't compared, since the page numbers a listing for each key of an address.
fn check_log(tab: BrowserTab, expected: Expected) {
  saved = json.try_decode<Desk>(tab.stored(:unsent, "desk") else "")
  expect (saved?.logged else []).map(entry => Viewing { ..entry.viewing, visit: none })
    == expected.logged.map(entry => Viewing { ..entry.viewing, visit: none })
}

fn open_with(saved: Desk) -> BrowserTab {
  tab = open_tab("/")
  tab.store(:unsent, "desk", json.encode(saved), is_heard: false)
  tab.reload()
  tab
}

// Most prices are low enough for a long call list, and some are a pound past a limit.
fn some_price(edit rng: Rng) -> Price { 250_000 + 5000 * rng.below(55) + rng.below(2) }

fn some_feedback(edit rng: Rng, household: Int) -> Feedback {
  listing = pick(edit rng, homes.new_listings)
  reaction: Reaction = if rng.chance(0.3) {
    :offered(some_price(edit rng))
  } else {
    :rejected(
      [Topic.area, :feature(:parking), :feature(:study), :price].filter(_ => rng.chance(0.6))
    )
  }

  date = Date.of(2027, 1, 1 + rng.below(3)) else panic("January has this day")
  house = House {
    ..listing.house,
    address: pick(edit rng, [listing.house.address, listing.house.address, "", " "]),
  }

  viewing = Viewing { date, house, asking: listing.price, reaction }
  logged_in(rng.below(3), household, viewing)
}

test "the page shows the model's lists for any saved house, price, switches and feedback" (
  seed: u32,
) {
  set_time_limit(240s)
  var rng = random.new(seed)
  house = House {
    address: pick(edit rng, ["2 New Street", "14 orchard lane", "4 Mill Lane"]),
    area: pick(edit rng, Area.all),
    kind: pick(edit rng, Kind.all),
    bedrooms: 1 + rng.below(6),
    features: Feature.all.filter(_ => rng.chance(0.7)),
  }

  // The register has households 1 to 30, so a few of these aren't in it.
  var ids = List.filled_by(34, id => id)
  rng.shuffle(edit ids)
  var saved = Desk { house, price: some_price(edit rng) }
  for id in ids[..rng.below(7)] { saved.book(id) }
  for id in ids[6..9] { saved.saturday.record_refusal(id) }
  saved.logged =
    List.filled_by(rng.below(24), _ => some_feedback(edit rng, pick(edit rng, ids[..12])))
  for file in model.files(register.entries, saved.logged, saved.listing) {
    for lesson in file.lessons {
      switch = Switch { household: file.id, need: lesson.need, shift: lesson.shift }
      if rng.chance(0.3) { saved.switched_off.push(switch) }
    }
  }

  // Some of those who are booked have been booked again since their feedback.
  to_come = Set.of(ids[..6].filter(id => saved.saturday.is_booked(id) and rng.chance(0.3)))
  for edit entry in saved.logged {
    if not to_come.has(entry.household) {
      booking = saved.saturday.booking_number(entry.household)
      entry.viewing.visit = entry.viewing.visit.map(visit => Visit { ..visit, booking })
    }
  }

  tab = open_with(saved)
  check_page(tab, Expected {
    house,
    to_come,
    price: saved.price,
    off: saved.switched_off,
    slots: saved.saturday.slots.map(holder => if 1 <= (holder else 0) <= 30 {
      holder
    } else {
      none
    }),
    said_no: saved.saturday.refusals.map(id => SaidNo {
      listing: 0,
      household: id,
      address: house.address,
    }),
    logged: saved.logged.sorted_by(entry => entry.visit().listing),
  })
}

fn change_the_house(tab: BrowserTab, edit expected: Expected, edit rng: Rng) {
  match rng.below(6) {
    0 | 1 => {
      expected.price = some_price(edit rng)
      tab.type("Asking price", "{expected.price}")
    }
    2 => {
      ticked = pick(edit rng, Feature.all)
      had = expected.house.features
      expected.house.features = Feature.all.filter(each => had.has(each) != (each == ticked))
      tab.click(ticked.label)
    }
    3 => {
      expected.house.bedrooms = 2 + rng.below(3)
      tab.click("{expected.house.bedrooms} bedrooms")
    }
    4 => type_an_address(tab, edit expected, edit rng)
    else => take_on(tab, edit expected, pick(edit rng, homes.new_listings))
  }
}

fn type_an_address(tab: BrowserTab, edit expected: Expected, edit rng: Rng) {
  address = pick(edit rng, ["14 orchard lane", "The Old Forge", "4 Mill Lane", "2 New Street", ""])
  is_respelled = address.equals_no_case_ascii(expected.house.address)
  to_carry = expected.to_carry().size
  has_work = to_carry > 0
    or expected.kept.entries.any(
      buyer => expected.slots.has(some(buyer.household)) or expected.has_refusal(buyer.household)
    )

  tab.type("Address", address)
  tab.press(pick(edit rng, ["enter", "tab"]))
  is_asked = has_work and not is_respelled
  expect tab.count(css("dialog")) == if is_asked { 1 } else { 0 }

  var answer = if is_respelled { "A correction" } else { "Another house" }
  if is_asked {
    expect tab.has_text(css("dialog"), "A correction moves {to_carry} viewing") == (to_carry > 0)
    answer = pick(edit rng, ["A correction", "A correction", "Another house", "Cancel"])
    tab.click(css("dialog button", text: answer))
  }

  if answer == "A correction" { expected.correct(address) }
  if answer == "Another house" {
    expected.take_on(House { ..expected.house, address }, expected.price)
  }

  expect tab.value("Address") == expected.house.address
}

fn take_on(tab: BrowserTab, edit expected: Expected, next: Listing) {
  expected.take_on(next.house, next.price)
  tab.click("Take on another house")
  tab.click(if next.house.address == "" { "Enter one yourself" } else { next.house.address })
}

fn flip_a_switch(tab: BrowserTab, edit expected: Expected, edit rng: Rng) {
  file = pick(edit rng, expected.files().filter(each => not each.lessons.is_empty()))
  lesson = pick(edit rng, file.lessons)
  in_force = file.lessons.filter(each => not expected.off.has(Switch {
    household: file.id,
    need: each.need,
    shift: each.shift,
  }))

  switch = Switch { household: file.id, need: lesson.need, shift: lesson.shift }
  if expected.off.find(switch) is some(at) {
    expected.off.remove(at)
  } else {
    expected.off.push(switch)
  }

  tab.click(css("[role=tab]:nth-child(2)"))
  tab.click("{expected.surname(file.id)}: {lesson_words.statement(lesson, in_force, file.ceiling)}")
  tab.click(css("[role=tab]:nth-child(1)"))
}

fn ring_someone(tab: BrowserTab, edit expected: Expected, edit rng: Rng, booking_rate: F64 = 0.7) {
  calls = model.calls(expected.files(), expected.off, expected.house, expected.price)
  came = calls.filter(each => expected.has_viewed(each))
  id = rng.choice(if not came.is_empty() and rng.chance(0.5) { came } else { calls }) else return
  if expected.slots.find(some(id)) is some(slot) {
    expected.slots[slot] = none
    tab.click("Cancel the booking for {expected.surname(id)}")
  } else if expected.has_refusal(id) {
    here = expected.house.address
    expected.said_no.retain(no => no.household != id or not no.address.equals_no_case_ascii(here))
    tab.click("Ask {expected.surname(id)} again")
  } else if expected.slots.find(none) is some(slot) and rng.chance(booking_rate) {
    expected.book(id, slot)
    tab.click("Book {expected.surname(id)}")
  } else {
    expected.said_no.push(SaidNo {
      listing: expected.listing,
      household: id,
      address: expected.house.address,
    })

    tab.click("Not interested: {expected.surname(id)}")
  }
}

fn fill_saturday(tab: BrowserTab, edit expected: Expected) {
  if tab.is_disabled("Fill from the call list") { return }
  for slot, holder in expected.filled(expected.files(), expected.price) {
    if holder is some(id) and expected.slots[slot] is none { expected.book(id, slot) }
  }

  tab.click("Fill from the call list")
}

fn change_a_time(tab: BrowserTab, edit expected: Expected, edit rng: Rng) {
  (from, to) = (rng.below(6), rng.below(6))
  id = expected.slots[from] else return
  change_time(tab, expected.surname(id), words.slot_time(to))
  expected.slots.swap(from, to)
}

fn log_a_viewing(tab: BrowserTab, edit expected: Expected, edit rng: Rng) {
  id = rng.choice(expected.slots.filter_map(holder => holder)) else return
  if expected.has_come(id) { return }

  tab.click("Feedback from {expected.surname(id)}")
  reaction: Reaction = if rng.chance(0.4) {
    amount = some_price(edit rng)
    tab.click("Made an offer")
    tab.type("Their offer", "{amount}")
    :offered(amount)
  } else {
    reasons = [Topic.area, :price, :bedrooms].filter(_ => rng.chance(0.6))
    tab.click("Turned it down")
    for topic in reasons { tab.click(words.capitalized(lesson_words.reason(topic))) }
    :rejected(reasons)
  }

  remark = "Visit {expected.logged.size}"
  tab.type("In their words", remark)
  tab.click("Save")
  date = Date.of(2027, 3, 1) else panic("this is the day on which a test starts")
  asking = expected.told.get(id) else panic("they were booked")
  viewing = Viewing { date, house: expected.house, asking, reaction, remark }
  expected.logged.push(logged_in(expected.listing, id, viewing))
  _ = expected.to_come.swap_remove(id)

  if rng.chance(0.5) {
    expected.slots = expected.slots.map(holder => if holder == some(id) { none } else { holder })
    tab.click("Cancel {expected.surname(id)}")
  }
}

test "two tabs keep to the model, whatever is done in either" {
  set_time_limit(240s)
  var rng = random.new(each(0..4))
  tabs = [open_tab("/"), open_tab("/")]
  var expected = Expected { house: homes.new_listings[0].house, price: 450_000 }
  for _ in 0..40 {
    tab = tabs[rng.below(2)]
    match rng.below(12) {
      0..=2 => change_the_house(tab, edit expected, edit rng)
      3..=4 => flip_a_switch(tab, edit expected, edit rng)
      5..=6 => ring_someone(tab, edit expected, edit rng)
      7..=9 => log_a_viewing(tab, edit expected, edit rng)
      10 => fill_saturday(tab, edit expected)
      else => tab.reload()
    }

    check_page(tabs[rng.below(2)], expected)
  }
}

// A few houses come round again and again, which they seldom do in the sessions above.
test "what's said of a house stays with its address, whatever is taken on or retyped" {
  set_time_limit(240s)
  var rng = random.new(each(0..4))
  tabs = [open_tab("/"), open_tab("/")]
  houses = [homes.new_listings[0], homes.new_listings[2], homes.blank_listing]
  var expected = Expected { house: houses[0].house, price: houses[0].price }
  for _ in 0..40 {
    tab = tabs[rng.below(2)]
    match rng.below(16) {
      0..=1 => take_on(tab, edit expected, pick(edit rng, houses))
      2..=5 => type_an_address(tab, edit expected, edit rng)
      6..=11 => ring_someone(tab, edit expected, edit rng, booking_rate: 0.5)
      12..=14 => log_a_viewing(tab, edit expected, edit rng)
      else => tab.reload()
    }

    check_page(tabs[rng.below(2)], expected)
    check_log(tab, expected)
  }
}

// The house stays the same here, so that much can happen between a booking and its feedback.
test "each booking has its own viewing, at its own price, whatever is done in between" {
  set_time_limit(240s)
  var rng = random.new(each(0..3))
  tabs = [open_tab("/"), open_tab("/")]
  var expected = Expected { house: homes.new_listings[0].house, price: 450_000 }
  for _ in 0..30 {
    tab = tabs[rng.below(2)]
    match rng.below(16) {
      0..=3 => {
        expected.price = 420_000 + 10_000 * rng.below(7)
        tab.type("Price slider", "{expected.price}")
      }
      4..=7 => ring_someone(tab, edit expected, edit rng)
      8..=12 => log_a_viewing(tab, edit expected, edit rng)
      13 => fill_saturday(tab, edit expected)
      14 => change_a_time(tab, edit expected, edit rng)
      else => tab.reload()
    }

    check_log(tab, expected)
    check_page(tabs[rng.below(2)], expected)
  }
}

// Gives one point another answer, in the form and by hand.
fn restate(tab: BrowserTab, edit entry: Buyer, edit rng: Rng) -> Topic {
  if rng.chance(0.5) {
    budget = entry.wishes.filter_map(wish => wish.budget_price()).first() else 450_000
    lower = budget - 5000 * (1 + rng.below(8))
    entry.wishes = entry.wishes.filter(wish => wish is not :budget(_)) + [Need.budget(lower)]
    tab.type("Budget", "{lower}")
    return :price
  }

  feature = pick(edit rng, [Feature.parking, :study, :garden])
  need = Need.feature(feature)
  if entry.deal_breakers.has(need) {
    entry.deal_breakers.retain(other => other != need)
    tab.click("{feature.label}: Neither")
  } else if entry.wishes.has(need) {
    entry.wishes.retain(other => other != need)
    entry.deal_breakers.push(need)
    tab.click("{feature.label}: Deal breaker")
  } else {
    entry.wishes.push(need)
    tab.click("{feature.label}: Wish")
  }

  :feature(feature)
}

// Each has a surname and a phone of their own.
fn enter_someone(tab: BrowserTab, id: Int, serial: Int, edit rng: Rng) -> Buyer {
  (name, phone, position) = ("Ann Other{serial}", "01 {serial}", pick(edit rng, Position.all))
  var entry = Buyer { household: id, name, phone, position, ceiling: 480_000 }
  fill_in(tab, name, phone, "480k")
  tab.type("Position", position.label)
  _ = restate(tab, edit entry, edit rng)
  tab.click("Save")
  entry
}

fn change_the_register(tab: BrowserTab, edit expected: Expected, edit rng: Rng, serial: Int) {
  id = pick(edit rng, [1, 3, 7, 8] + expected.slots.filter_map(holder => holder))
  members = expected.kept.members(id)
  at = rng.below(members.size)
  open_file(tab, expected.full_name(id))
  match rng.below(8) {
    0..=3 => {
      var entry = copy members[at]
      tab.click("Change the entry for {entry.name}")
      expected.kept.restate(id, restate(tab, edit entry, edit rng), expected.logged)
      expected.kept.change(id, at, entry)
      tab.click("Save")
    }
    4 | 5 if members.size == 1 => {
      tab.click("Add a partner")
      expected.kept.entries.push(enter_someone(tab, id, serial, edit rng))
    }
    4 | 5 => {
      expected.kept.remove_partner(id, at)
      tab.click("Remove {members[at].name}")
      tab.click(css(".confirm .danger"))
    }
    6 if expected.kept.set_aside.first_where(aside => aside.household == id) is some(aside) => {
      topic = copy aside.topic
      expected.kept.count_again(id, topic)
      tab.click("Count earlier viewings again: {lesson_words.point(topic)}")
    }
    else => tab.click(
      if expected.kept.flip_looking(id) { "Put them back" } else { "Mark as no longer looking" }
    )
  }

  close_file(tab)
}

test "two tabs keep to the model while she keeps the register" {
  set_time_limit(240s)
  var rng = random.new(each(0..3))
  tabs = [open_tab("/"), open_tab("/")]
  var expected = Expected { house: homes.new_listings[0].house, price: 450_000 }
  for step in 0..30 {
    tab = tabs[rng.below(2)]
    match rng.below(16) {
      0..=6 => change_the_register(tab, edit expected, edit rng, step)
      7 => {
        start_adding(tab)
        id = expected.files().size + 1
        expected.kept.entries.push(enter_someone(tab, id, step, edit rng))
        tab.click(css("[role=tab]:nth-child(1)"))
      }
      8..=10 => ring_someone(tab, edit expected, edit rng)
      11..=13 => log_a_viewing(tab, edit expected, edit rng)
      14 => change_the_house(tab, edit expected, edit rng)
      else => tab.reload()
    }

    check_page(tabs[rng.below(2)], expected)
  }
}

test "a second press of a row's button never acts on another row" {
  var rng = random.new(0)
  var saved = Desk { house: homes.new_listings[0].house, price: 450_000, listing: 3 }
  saved.logged = List.filled_by(3, _ => some_feedback(edit rng, 30))
  for id in [30, 25, 3] { saved.book(id) }
  for id in [7, 11] { saved.saturday.record_refusal(id) }

  tab = open_with(saved)
  row = each(1..=2)
  button = each(
    ".viewing:nth-of-type({row}) button",
    ".slot:nth-child({row}) .booking > [aria-label^=Cancel]",
    ".call:nth-child({row}) .outcome button",
    ".call:nth-child({row + 2}) .outcome button",
    ".call:nth-child(5) .outcome button:nth-of-type({row})",
  )

  if button.starts_with(".viewing") { open_file_from_diary(tab, "Morgan") }
  tab.press_in(css(button), "enter")
  once = tab.stored(:unsent, "desk")
  expect once != json.encode(saved)
  tab.press("enter")
  expect tab.stored(:unsent, "desk") == once
}

test "Undo puts any removed viewing back just as it was saved" {
  var rng = random.new(each(0..3))
  var saved = Desk { house: homes.new_listings[0].house, price: 450_000 }
  saved.book(11)
  saved.logged = List.filled_by(8, at => some_feedback(edit rng, [11, 30][at % 2]))

  tab = open_with(saved)
  open_file_from_diary(tab, "Solberg")
  for row in 1..=tab.count(css(".viewing")) {
    tab.click(css(".viewing:nth-of-type({row}) button"))
    expect tab.stored(:unsent, "desk") != json.encode(saved)
    tab.click("Undo")
    expect tab.stored(:unsent, "desk") == json.encode(saved)
  }
}

test "each control saves the same, whether or not its tab has heard of the last save" {
  var rng = random.new(0)
  var elsewhere = Desk { house: homes.new_listings[2].house, price: 300_000, listing: 1 }
  elsewhere.logged.push(some_feedback(edit rng, 30))
  elsewhere.book(13)
  (control, text) = each(
    ("Address", "2 New Street"),
    ("Area", "Old Town"),
    ("Type", "Flat"),
    ("5 bedrooms", ""),
    ("Study", ""),
    ("Price slider", "400000"),
    ("Asking price", "400k"),
    ("Book Voss", ""),
    ("Not interested: Voss", ""),
    ("Voss: Will do without parking", ""),
    ("Fill from the call list", ""),
  )

  saves = [true, false].map(is_heard => {
    tab = open_tab("/", browser: "{is_heard}")
    tab.store(:unsent, "desk", json.encode(elsewhere), is_heard: is_heard)
    if text == "" { tab.click(control) } else { tab.type(control, text) }
    if control == "Address" {
      tab.press("enter")
      tab.click("A correction")
    }

    tab.stored(:unsent, "desk")
  })

  expect saves[0] == saves[1] and saves[0] != json.encode(elsewhere)
}
