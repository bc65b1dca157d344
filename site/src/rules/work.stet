// The agent's work in progress, and the changes that she can make to it.
import json { Json }
import time { Date }
import ./buyers { Buyer, Viewing, Visit }
import ./feedback { Correction, Feedback, with_feedback }
import ./house { House, Price, max_price }
import ./households { Household }
import ./matching { Switch }
import ./saturday { Saturday }
import ./search { Prospect, call_list, highest_price_for, search }
import ./upkeep {
  Change, InvalidChange, amended, check_entry, is_acceptable, keeps_viewings, with_changes, with_id,
}

pub data Refusal { household: Int, address: Text }
pub Refusal is Json

pub data Desk {
  house: House,
  price: Price,
  switched_off: List<Switch> = [],
  saturday: Saturday = Saturday(),
  listing: Int = 0,  // The number under which feedback on this house is logged.
  logged: List<Feedback> = [],
  earlier_refusals: List<Refusal> = [],  // Saturday has those since this house was taken on.
  changed: List<Household> = [],         // Each is new, or takes the place of the register's own.
  corrections: List<Correction> = [],    // Feedback that's off the desk catches up with these.
}

pub Desk is Json

pub fn Desk.households(self, register: [Buyer]) -> List<Household> {
  with_changes(register, @changed)
}

// Those households, with the viewings that she has logged.
pub fn Desk.files(self, register: [Buyer]) -> List<Household> {
  @households(register).map(household => with_feedback(household, @logged))
}

// The feedback on this house that has been logged or carried along since it was taken on.
pub fn Desk.recent(self) -> List<Feedback> { @logged.filter(entry => @is_recent(entry)) }

pub fn Desk.is_recent(self, entry: Feedback) -> Bool {
  entry.is_logged_or_carried_in(@listing) and entry.viewing.house.is_same_as(@house)
}

pub fn Desk.prospects(self, register: [Buyer]) -> List<Prospect> {
  claim result.all_distinct(prospect => prospect.id)
  claim every id: Int {
    @is_registered(id, register) == any prospect in result { prospect.id == id }
  }

  search(@files(register), @switched_off, @house, @recent())
}

pub fn Desk.calls(self, register: [Buyer]) -> List<Prospect> {
  call_list(@prospects(register), @house, @price)
}

// Saved work may be from a page with another register. This forgets the households that this one
// doesn't have, and keeps all the rest.
pub fn Desk.keep_to(edit self, register: [Buyer]) {
  claim @house == old @house and @price == old @price and @listing == old @listing
  claim identical(@changed, old @changed)
  claim every at, holder in old @saturday.slots {
    is_kept = holder is some(id) and @is_registered(id, register)
    @saturday.slots[at] == if is_kept { holder } else { none }
  }

  claim every id: Int {
    @saturday.refusals.has(id) == (old @saturday.refusals.has(id) and @is_registered(id, register))
  }

  claim every id: Int {
    if @is_registered(id, register) { @saturday.bookings.get(id) == old @saturday.bookings.get(id) }
  }

  claim every switch: Switch {
    @switched_off.has(switch)
      == (old @switched_off.has(switch) and @is_registered(switch.household, register))
  }

  claim every entry: Feedback {
    @logged.has(entry) == (old @logged.has(entry) and @is_registered(entry.household, register))
  }

  claim every refusal: Refusal {
    @earlier_refusals.has(refusal)
      == (old @earlier_refusals.has(refusal) and @is_registered(refusal.household, register))
  }

  known = register.map(buyer => buyer.household) + @changed.map(household => household.id)
  @saturday.keep_only(known)
  @switched_off.retain(switch => known.has(switch.household))
  @logged.retain(entry => known.has(entry.household))
  @earlier_refusals.retain(refusal => known.has(refusal.household))
}

pub spec fn Desk.is_registered(self, id: Int, register: [Buyer]) -> Bool {
  register.any(buyer => buyer.household == id) or @changed.any(household => household.id == id)
}

// Whatever text was saved, the diary can look up everyone who holds a slot.
pub fn read_desk(saved: Str, register: [Buyer]) -> Desk? {
  claim if result is some(desk) {
    every id: Int {
      if desk.saturday.is_booked(id) { desk.is_registered(id, register) }
    }
  }

  var desk = try json.try_decode<Desk>(saved)
  desk.keep_to(register)
  desk
}

// Adds a household of one to the register, or fails and changes nothing.
pub fn Desk.add_buyer(edit self, register: [Buyer], entry: Buyer) {
  claim identical(self, Desk { ..old self, changed: @changed })
  claim if fails { identical(self, old self) }
  claim succeeds == is_acceptable(entry, old @households(register))
  claim every household in old @households(register) { @households(register).has(household) }

  households = @households(register)
  check_entry(entry, households)
  var id = households.size + 1
  while households.any(household => household.id == id) { id += 1 }
  @changed.push(Household { id, members: [Buyer { ..entry, household: id }] })
}

// Changes one household in the register, or fails and changes nothing.
pub fn Desk.amend(edit self, register: [Buyer], id: Int, change: Change) {
  claim identical(self, Desk { ..old self, changed: @changed })
  claim if fails { identical(self, old self) }
  claim every household in old @households(register) {
    household.id == id or @households(register).has(household)
  }

  claim if change is :set_looking(is_looking) {
    every household in @households(register) {
      household.id != id or household.is_looking == is_looking
    }
  }

  claim every before in old @households(register) {
    any after in @households(register) { after.id == before.id and keeps_viewings(before, after) }
  }

  households = @households(register)
  household = with_id(households, id) else fail InvalidChange { problems: [:gone] }
  latest = amended(household, change, households.filter(other => other.id != id))
  spec saved = latest
  if @changed.find_where(each => each.id == id) is some(at) {
    @changed[at] = latest
  } else {
    @changed.push(latest)
  }

  prove with_id(@changed, id) == some(saved)
  prove every other: Int {
    other == id or with_id(@changed, other) == with_id(old @changed, other)
  }
}

// Saturday is cleared and nobody has come yet, but the register, the switches and the feedback
// stay. So do the refusals, unless there's no address to keep them with.
pub fn Desk.take_on(edit self, house: House, price: Price) {
  claim @house == house and @price == price and identical(@saturday, Saturday())
  claim identical(@switched_off, old @switched_off) and identical(@logged, old @logged)
  claim identical(@changed, old @changed)
  claim @listing > old @listing and every household: Int { not @came_in_this_listing(household) }
  claim every household: Int {
    every place: House {
      if place.has_address() {
        @has_refusal(household, place) == old @has_refusal(household, place)
      }
    }
  }

  if @house.has_address() {
    for household in @saturday.refusals {
      @earlier_refusals.push(Refusal { household, address: @house.address })
    }
  }

  // A number is never used twice, since a form or a question may still be open on the last house.
  var unused = @listing + 1
  while @logged.any(entry => entry.visit().listing == unused) { unused += 1 }
  (@house, @price, @saturday, @listing) = (house, price, Saturday(), unused)
}

// Takes on another house that differs from this one only in its address.
pub fn Desk.readdress(edit self, address: Str) { @take_on(House { ..@house, address }, @price) }

// Whether a new address would leave work behind, so that she has to be asked what she means by it.
// `removals` are those that she could still undo. Once she's midway through typing, the address is
// only one that she's passing, and any older refusals and viewings there are another house's.
fn Desk.must_ask_about_address(self, is_midway: Bool, removals: [Removal]) -> Bool {
  if @saturday.booked_count() > 0 or not @saturday.refusals.is_empty() { return true }
  if is_midway { return not @recent().is_empty() }

  @earlier_refusals.any(refusal => @house.is_at(refusal.address))
    or @carried_count() > 0
    or @removed_count(removals) > 0
}

// Takes on the address that she's typing, unless she has to be asked. It returns whether it did.
pub fn Desk.try_readdress(edit self, address: Str, is_midway: Bool, removals: [Removal]) -> Bool {
  claim if result { @house.address == address } else { identical(self, old self) }
  claim if result {
    every id: Int {
      not (old @saturday.is_booked(id)
        or old @saturday.refusals.has(id)
        or old @came_in_this_listing(id))
    }
  }

  claim if result and not is_midway and old @house.has_address() {
    every entry in @logged { not entry.viewing.house.is_same_as(old @house) }
  }

  if @must_ask_about_address(is_midway, removals) { return false }
  @readdress(address)
  true
}

// How many viewings a correction would move.
pub fn Desk.carried_count(self) -> Int {
  @logged.count(entry => entry.belongs_to_house(@listing, @house.address))
}

// How many more it would move, if each of these removals were undone.
pub fn Desk.removed_count(self, removals: [Removal]) -> Int {
  removals.count(
    removal => removal.removed.any(
      ((_, away)) => @caught_up(away).belongs_to_house(@listing, @house.address)
    )
  )
}

// The house's bookings, refusals and logged viewings go with it. A refusal from before it was
// taken on also stays at the old address, which may be a real house that was typed by mistake.
pub fn Desk.correct_address(edit self, address: Str) {
  claim @house == House { ..old @house, address } and @price == old @price
  claim @listing == old @listing and identical(@switched_off, old @switched_off)
  claim identical(@saturday.slots, old @saturday.slots)
  claim identical(@saturday.bookings, old @saturday.bookings)
  claim identical(@earlier_refusals, old @earlier_refusals) and identical(@changed, old @changed)
  claim every id: Int {
    if old @has_refusal(id, @house) { @has_refusal(id, @house) }
  }

  claim @logged.size == old @logged.size
  claim every at, entry in old @logged {
    is_carried = entry.viewing.house.is_same_as(old @house)
      and (old @house.has_address() or old @recent().has(entry))
    moved = Feedback { ..entry.at(address), carried_in: @listing }
    @logged[at] == if is_carried { moved } else { entry }
  }

  spec made = Correction { listing: old @listing, from: old @house.address, to: address }
  claim @corrections == old @corrections + [made]
  claim every at, entry in old @logged { @logged[at] == entry.after(made) }

  var day = copy @saturday
  for done, refusal in @earlier_refusals {
    invariant every each in @earlier_refusals[..done] {
      if @house.is_at(each.address) { day.refusals.has(each.household) }
    }

    if @house.is_at(refusal.address) { day.carry_refusal(refusal.household) }
  }

  @saturday = day
  correction = Correction { listing: @listing, from: @house.address, to: address }
  @logged = @logged.map(entry => entry.after(correction))
  @corrections.push(correction)
  @house.address = address
}

// Feedback that's off the desk, in an open form or waiting for an Undo, and how many corrections
// there had been when it left.
pub data OffDesk { entry: Feedback, corrections_heard: Int }

pub fn Desk.off_desk(self, take entry: Feedback) -> OffDesk {
  OffDesk { entry, corrections_heard: @corrections.size }
}

// It follows each correction that it missed.
fn Desk.caught_up(self, away: OffDesk) -> Feedback {
  var latest = copy away.entry
  for at, correction in @corrections {
    if at >= away.corrections_heard { latest = latest.after(correction) }
  }

  latest
}

// Logs what's in a feedback form. It's an edit if the form opened on feedback that was logged.
pub fn Desk.save_form(edit self, form: OffDesk, is_edit: Bool) {
  @log_feedback(@with_revision(@caught_up(form), is_edit))
}

// Gives feedback the revision at which its visit was first logged, which for a new one is now. An
// edit keeps its own even if another tab has removed the viewing meanwhile.
fn Desk.with_revision(self, given: Feedback, is_edit: Bool) -> Feedback {
  replaced: read Feedback? = @logged.first_where(entry => entry.is_same_visit(given))

  revision = match replaced {
    some(entry) => entry.viewing.revision
    none if is_edit => given.viewing.revision
    none => with_id(@changed, given.household)?.revision else 0
  }

  Feedback { ..given, viewing: Viewing { ..given.viewing, revision } }
}

// Whether they've said no to a house at this one's address, and haven't been asked again since.
pub fn Desk.has_refusal(self, household: Int, house: House) -> Bool {
  (@saturday.refusals.has(household) and house.is_same_as(@house))
    or @earlier_refusals.any(
      refusal => refusal.household == household and house.is_at(refusal.address)
    )
}

// This is "Ask again".
pub fn Desk.clear_refusal(edit self, household: Int) {
  claim identical(self, Desk {
    ..old self,
    saturday: @saturday,
    earlier_refusals: @earlier_refusals,
  })

  claim identical(@saturday.slots, old @saturday.slots)
  claim identical(@saturday.bookings, old @saturday.bookings)
  claim every other: Int {
    every place: House {
      is_asked = other == household and place.is_same_as(@house)
      @has_refusal(other, place) == (old @has_refusal(other, place) and not is_asked)
    }
  }

  @saturday.clear_refusal(household)
  @earlier_refusals.retain(
    refusal => refusal.household != household or not @house.is_at(refusal.address)
  )
}

pub fn Desk.set_switch(edit self, switch: Switch, is_on: Bool) {
  claim identical(self, Desk { ..old self, switched_off: @switched_off })
  claim every other: Switch {
    @switched_off.has(other)
      == if other == switch { not is_on } else { old @switched_off.has(other) }
  }

  @switched_off.retain(other => other != switch)
  if not is_on { @switched_off.push(switch) }
}

pub fn Desk.latest_visit(self, household: Int) -> Visit {
  Visit { listing: @listing, booking: @saturday.booking_number(household) }
}

pub fn Desk.is_from_latest_booking(self, entry: Feedback, household: Int) -> Bool {
  entry.household == household and entry.is_from_visit(household, @latest_visit(household), @house)
}

// What a household made of the house at their latest booking, if that has been logged.
pub fn Desk.feedback_from(self, household: Int) -> Viewing? {
  claim if result is some(viewing) { viewing.house.is_same_as(@house) }

  @logged.first_where(entry => @is_from_latest_booking(entry, household))?.viewing
}

// What a booking's feedback form starts with. An edit starts from what was logged, with its date,
// its house and its asking price.
pub fn Desk.draft_feedback(self, household: Int, date: Date) -> Feedback {
  claim @is_from_latest_booking(result, household)
  claim match @feedback_from(household) {
    some(logged) => result.viewing == logged
    none => result.viewing.asking == (@saturday.asking_for(household) else @price)
  }

  asking = @saturday.asking_for(household) else @price
  fresh = Viewing { date, house: @house, asking, reaction: :liked, visit: @latest_visit(household) }
  Feedback { household, viewing: @feedback_from(household) else fresh }
}

pub fn Desk.came_to_latest_booking(self, household: Int) -> Bool {
  claim result == (@feedback_from(household) is not none)

  @logged.any(entry => @is_from_latest_booking(entry, household))
}

// At any booking since the house was taken on. Their file may have earlier viewings too.
pub fn Desk.came_in_this_listing(self, household: Int) -> Bool {
  claim if @came_to_latest_booking(household) { result }

  @logged.any(entry => entry.is_from_listing(household, @listing, @house))
}

// This replaces what that household said about that house at that booking, and nothing else.
pub fn Desk.log_feedback(edit self, given: Feedback) {
  claim identical(self, Desk { ..old self, logged: @logged })
  claim if @is_from_latest_booking(given, given.household) {
    @feedback_from(given.household) == some(given.viewing)
  }

  claim @logged == old @logged.filter(entry => not entry.is_same_visit(given)) + [given]

  // Nothing is lost that was said by another household, at another booking or of another house.
  claim every entry in old @logged {
    is_edited = entry.household == given.household
      and entry.viewing.visit == given.viewing.visit
      and entry.viewing.house.is_same_as(given.viewing.house)
    is_edited or @logged.has(entry)
  }

  @logged.retain(entry => not entry.is_same_visit(given))
  @logged.push(given)
}

// What Undo needs to put a viewing back.
pub data Removal {
  // Each has its place in the log. There's one, unless older saved work has the viewing twice.
  removed: List<(Size, OffDesk)>,
  // All that the log then had for that household's visit. Anything else has been logged since.
  known: List<Feedback>,
}

pub fn Desk.remove_feedback(edit self, household: Int, viewing: Viewing) -> Removal {
  claim identical(self, Desk { ..old self, logged: @logged })
  claim every entry: Feedback {
    is_removed = entry.household == household and entry.viewing == viewing
    @logged.has(entry) == (old @logged.has(entry) and not is_removed)
  }

  var removed = List<(Size, OffDesk)>()
  for at, entry in @logged {
    if entry.is_viewing(household, viewing) { removed.push((at, @off_desk(entry))) }
  }

  known =
    @logged.filter(entry => entry.household == household and entry.viewing.visit == viewing.visit)
  @logged.retain(entry => not entry.is_viewing(household, viewing))
  Removal { removed, known }
}

// Puts the viewing back, unless the same visit has been logged again since. It returns whether it
// did.
pub fn Desk.restore_feedback(edit self, removal: Removal) -> Bool {
  claim identical(self, Desk { ..old self, logged: @logged })
  claim every entry in old @logged { @logged.has(entry) }
  claim result == (@logged.size > old @logged.size)

  count = @logged.size
  for (at, away) in removal.removed {
    entry = @caught_up(away)
    is_logged_again = @logged.any(
      other => other.is_same_visit(entry) and (other == entry or not removal.known.has(other))
    )

    if not is_logged_again { @logged.insert(min(at, @logged.size), entry) }
  }

  @logged.size > count
}

// A booking outlives a change to the house or its price, since the buyers have been told to come.
// It's flagged if the house no longer suits them, unless they've already come to it.
pub fn Desk.has_lapsed(self, booked: Prospect, price: Price) -> Bool {
  not booked.is_in(price) and not @came_to_latest_booking(booked.id)
}

// Whether they have yet to be booked, say no or see the house.
pub fn Desk.can_invite(self, prospect: Prospect) -> Bool {
  @saturday.can_invite(prospect.id)
    and not @has_refusal(prospect.id, @house)
    and not @came_in_this_listing(prospect.id)
    and prospect.profile.last_viewing_on_file is none
}

pub fn Desk.book(edit self, household: Int) {
  claim identical(self, Desk { ..old self, saturday: @saturday })
  claim if @saturday.is_booked(household) and not old @saturday.is_booked(household) {
    @saturday.asking_for(household) == some(@price)
  }

  // No feedback that was logged for an earlier booking is taken for the new one's.
  claim every entry in @logged {
    is_new = @saturday.is_booked(household) and not old @saturday.is_booked(household)
    if is_new and entry.visit().booking <= old @saturday.booking_number(household) {
      not @is_from_latest_booking(entry, household)
    }
  }

  @saturday.book(household, @price)
}

// How many more households she could book at this price, if there were room.
pub spec fn Desk.invitable_count(self, prospects: [Prospect], price: Price) -> Int {
  prospects.filter(prospect => @can_invite(prospect)).count(prospect => prospect.is_in(price))
}

// Saturday as it would be if she filled it from the call list at this price.
pub fn Desk.filled(self, prospects: [Prospect], price: Price) -> Saturday {
  claim every at, holder in @saturday.slots { holder is none or result.slots[at] == holder }
  claim every id: Int {
    if result.is_booked(id) and not @saturday.is_booked(id) {
      any prospect in prospects {
        prospect.id == id and prospect.is_in(price) and @can_invite(prospect)
      }
    }
  }

  claim every id: Int {
    if result.is_booked(id) {
      result.asking_for(id)
        == if @saturday.is_booked(id) { @saturday.asking_for(id) } else { some(price) }
    }
  }

  claim if prospects.all_distinct(prospect => prospect.id) {
    result.free_count() == max(@saturday.free_count() - @invitable_count(prospects, price), 0)
  }

  calls = call_list(prospects, @house, price)
  invited = calls.filter(call => @can_invite(call)).map(call => call.id)

  // Sorting the calls doesn't change how many can be invited, or repeat a household.
  prove invited.size
    == prospects.filter(prospect => prospect.is_in(price)).count(call => @can_invite(call))
  prove invited.count(id => @saturday.can_invite(id)) == invited.size
  prove if prospects.all_distinct(prospect => prospect.id) { calls.all_distinct(call => call.id) }
  prove if prospects.all_distinct(prospect => prospect.id) { invited.all_distinct(id => id) }

  // Each invitation goes back to a call, and so to a prospect who is in at this price.
  prove every call in calls { prospects.has(call) and call.is_in(price) }
  prove every id in invited {
    any call in calls { call.id == id and @can_invite(call) }
  }

  var day = copy @saturday
  day.fill(invited, price)
  day
}

pub fn Desk.fill(edit self, register: [Buyer]) {
  claim identical(self, Desk { ..old self, saturday: old @filled(@prospects(register), @price) })

  @saturday = @filled(@prospects(register), @price)
}

// The highest price at which filling leaves no slot free and no booking lapsed, if any price does.
pub fn Desk.most_that_fills(self, prospects: [Prospect]) -> Price? {
  claim every price: Price {
    has_enough = @invitable_count(prospects, price) >= @saturday.free_count()
    (result is some(most) and price <= most)
      == (has_enough and every prospect in prospects {
        not (@saturday.is_booked(prospect.id) and @has_lapsed(prospect, price))
      })
  }

  free = @saturday.free_count()
  waiting = prospects.filter(prospect => @can_invite(prospect))
  var most: Price = if free == 0 { max_price } else { try highest_price_for(free, waiting) }
  for prospect in prospects {
    if @saturday.is_booked(prospect.id) and not @came_to_latest_booking(prospect.id) {
      most = min(most, try prospect.limit)
    }
  }

  most
}
