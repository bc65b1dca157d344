// The agent's work in progress, which is saved in the browser, and all that follows from it.
import locale
import storage
import time { Date }
import ./rules/buyers { Buyer, Viewing }
import ./rules/feedback { with_feedback }
import ./rules/house { Area, Bedrooms, Feature, Kind, Price }
import ./rules/matching { Switch }
import ./rules/saturday { Slot }
import ./rules/search { Prospect, call_list, search }
import ./rules/upkeep { Change, Problem, with_changes }
import ./rules/work { Desk, OffDesk, Removal, read_desk }
import ./town/homes { Listing }
import ./town/register
import ./words

const first_listing = homes.new_listings[0]

pub fn today() -> Date { locale.local_date(Clock.now()) else time.date(Clock.now()) }

fn read_saved(text: Str) -> Desk? { read_desk(text, register.entries) }

// Earlier versions of the page saved here. It's only read, and stands in until the first change.
live earlier = storage.slot(
  "desk",
  Desk { house: first_listing.house, price: first_listing.price },
  from_text: read_saved,
)

// A killed browser can lose its last saves in the usual area, but not in this one.
live saved = storage.slot("desk", @earlier.value, from_text: read_saved, area: :unsent)

pub live is_unreadable = @saved.is_unreadable or (@saved.found is none and @earlier.is_unreadable)

pub live house = @saved.value.house
pub live price = @saved.value.price
pub live switched_off = @saved.value.switched_off
pub live saturday = @saved.value.saturday
pub live listing = @saved.value.listing
live logged = @saved.value.logged
live recent = @saved.value.recent()
live changed = @saved.value.changed

pub live households = with_changes(register.entries, @changed)
live names = words.told_apart(@households)
live files = @households.map(household => with_feedback(household, @logged))

pub live house_name = if @house.has_address() { words.address(@house) } else { "This house" }

// The search is kept apart from the price, so that dragging the slider doesn't run it again.
pub live prospects = search(@files, @switched_off, @house, @recent)
pub live looking = @prospects.filter(each => each.profile.household.is_looking)
pub live calls = call_list(@prospects, @house, @price)

// After every event, these are the lists that the promises are about, for the work that's saved.
tested claim @prospects == @saved.value.prospects(register.entries)
tested claim @calls == @saved.value.calls(register.entries)

pub live can_fill = @saturday.free_count() > 0 and @calls.any(call => @saved.value.can_invite(call))

pub live most_that_fills = @saved.value.most_that_fills(@prospects)

pub fn has_lapsed(booked: Prospect) -> Bool { @saved.value.has_lapsed(booked, @price) }

pub fn prospect(household: Int) -> Prospect {
  @prospects.first_where(each => each.id == household) else panic("no household has this id")
}

// One that she added is gone if an older version of the page saves in another tab.
pub fn has_household(household: Int) -> Bool { @names.has(household) }

// The page names a household by these two, which are never the same as another's.
pub fn short_name(household: Int) -> Text {
  @names.get(household)?.short else panic("no household has this id")
}

pub fn full_name(household: Int) -> Text {
  @names.get(household)?.full else panic("no household has this id")
}

// These two return what's wrong with the change, which is nothing if it has been saved.
pub fn add_buyer(entry: Buyer) -> List<Problem> {
  @saved.change(desk => desk.add_buyer(register.entries, entry)) catch invalid {
    return invalid.problems
  }

  []
}

pub fn amend(household: Int, change: Change) -> List<Problem> {
  @saved.change(desk => desk.amend(register.entries, household, change)) catch invalid {
    return invalid.problems
  }

  []
}

pub fn start_on(next: Listing) { @saved.change(desk => desk.take_on(next.house, next.price)) }

pub fn try_readdress(address: Str, is_midway: Bool) -> Bool {
  undoable = copy @removals
  @saved.change(desk => desk.try_readdress(address, is_midway, undoable))
}

pub fn carried_count() -> Int { @saved.value.carried_count() }

pub fn removed_count() -> Int { @saved.value.removed_count(@removals) }

// These two answer a question about one listing, and another tab may since have taken on the next.
pub fn readdress(asked_of: Int, address: Str) {
  @saved.change(desk => if desk.listing == asked_of { desk.readdress(address) })
}

pub fn correct_address(asked_of: Int, address: Str) {
  @saved.change(desk => if desk.listing == asked_of { desk.correct_address(address) })
}

// Each detail is changed by itself, since another tab may have saved the others.
pub fn set_area(area: Area) { @saved.change(desk => desk.house.area = area) }

pub fn set_kind(kind: Kind) { @saved.change(desk => desk.house.kind = kind) }

pub fn set_bedrooms(count: Bedrooms) { @saved.change(desk => desk.house.bedrooms = count) }

pub fn set_feature(feature: Feature, is_present: Bool) {
  @saved.change(desk => desk.house.set_feature(feature, is_present))
}

pub fn set_price(asking: Price) { @saved.change(desk => desk.price = asking) }

pub fn set_switch(switch: Switch, is_on: Bool) {
  @saved.change(desk => desk.set_switch(switch, is_on))
}

pub fn switch_all_on() { @saved.change(desk => desk.switched_off.clear()) }

pub fn book(household: Int) { @saved.change(desk => desk.book(household)) }

pub fn cancel_booking(household: Int) { @saved.change(desk => desk.saturday.cancel(household)) }

pub fn move_booking(household: Int, to: Slot) {
  @saved.change(desk => desk.saturday.move(household, to))
}

pub fn record_refusal(household: Int) {
  @saved.change(desk => desk.saturday.record_refusal(household))
}

pub fn has_refusal(household: Int) -> Bool { @saved.value.has_refusal(household, @house) }

pub fn clear_refusal(household: Int) { @saved.change(desk => desk.clear_refusal(household)) }

pub fn fill_saturday() { @saved.change(desk => desk.fill(register.entries)) }

pub fn feedback_from(household: Int) -> Viewing? { @saved.value.feedback_from(household) }

pub fn draft_feedback(household: Int) -> OffDesk {
  @saved.value.off_desk(@saved.value.draft_feedback(household, today()))
}

pub fn save_form(form: OffDesk, is_edit: Bool) {
  @saved.change(desk => desk.save_form(form, is_edit))
}

pub fn is_logged(household: Int, viewing: Viewing) -> Bool {
  @logged.any(entry => entry.is_viewing(household, viewing))
}

// Those for which this tab still offers Undo.
var removals = List<Removal>()

pub fn remove_feedback(household: Int, viewing: Viewing) -> Removal {
  removal = @saved.change(desk => desk.remove_feedback(household, viewing))
  @removals.push(removal)
  removal
}

// Two removals can be just alike, and the other's Undo is still offered.
pub fn stop_offering_undo(removal: Removal) {
  @removals.remove(@removals.find(removal) else panic("its Undo was offered"))
}

pub fn restore_feedback(removal: Removal) -> Bool {
  @saved.change(desk => desk.restore_feedback(removal))
}
