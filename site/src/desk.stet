// The agent's work in progress, which is saved in the browser, and all that follows from it.
import json { Json }
import storage
import ./rules/buyers { Viewing }
import ./rules/feedback { Feedback, with_feedback }
import ./rules/house { House, Price }
import ./rules/matching { Switch }
import ./rules/saturday { Saturday, Slot }
import ./rules/search { Prospect, call_list, search }
import ./town/homes { Listing }
import ./town/register

data Desk {
  house: House,
  price: Price,
  switched_off: List<Switch> = [],
  saturday: Saturday = Saturday(),
  listing: Int = 0,  // This goes up with each house that she takes on.
  logged: List<Feedback> = [],
}

Desk is Json

const first_listing = homes.new_listings[0]

live saved = storage.slot("desk", Desk { house: first_listing.house, price: first_listing.price })

pub live house = @saved.value.house
pub live price = @saved.value.price
pub live switched_off = @saved.value.switched_off
pub live saturday = @saved.value.saturday
live logged = @saved.value.logged

pub live prospects = search(with_feedback(register.entries, @logged), @switched_off, @house)
pub live calls = call_list(@prospects, @house, @price)

// Those on the call list who haven't said no, and haven't seen the house yet.
live invitable = @calls
  .map(call => call.id)
  .filter(id => not @saturday.declined.has(id) and feedback_from(id) is none)

pub live can_fill =
  @saturday.first_free() is not none and @invitable.any(id => @saturday.slot_of(id) is none)

pub fn prospect(household: Int) -> Prospect {
  @prospects.first_where(each => each.id == household) else panic("no household has this id")
}

pub fn start_on(listing: Listing) {
  @saved.change(desk => {
    (desk.house, desk.price) = (listing.house, listing.price)
    desk.saturday = Saturday()
    desk.listing += 1
  })
}

pub fn describe_house(described: House) { @saved.change(desk => desk.house = described) }

pub fn set_price(asking: Price) { @saved.change(desk => desk.price = asking) }

pub fn set_switch(switch: Switch, is_on: Bool) {
  @saved.change(desk => {
    desk.switched_off.retain(other => other != switch)
    if not is_on { desk.switched_off.push(switch) }
  })
}

pub fn switch_all_on() { @saved.change(desk => desk.switched_off.clear()) }

pub fn book(household: Int) { @saved.change(desk => desk.saturday.book(household)) }

pub fn cancel_booking(household: Int) { @saved.change(desk => desk.saturday.cancel(household)) }

pub fn move_booking(household: Int, to: Slot) {
  @saved.change(desk => desk.saturday.move(household, to))
}

pub fn decline(household: Int) { @saved.change(desk => desk.saturday.decline(household)) }

pub fn reconsider(household: Int) { @saved.change(desk => desk.saturday.reconsider(household)) }

pub fn fill_saturday() {
  in_order = @invitable
  @saved.change(desk => desk.saturday.fill(in_order))
}

// What a household made of the house that's on the desk, if that has been logged.
pub fn feedback_from(household: Int) -> Viewing? {
  listing = @saved.value.listing
  @logged.first_where(entry => entry.listing == listing and entry.household == household)?.viewing
}

pub fn log_feedback(household: Int, viewing: Viewing) {
  @saved.change(desk => {
    listing = desk.listing
    desk.logged.retain(entry => entry.listing != listing or entry.household != household)
    desk.logged.push(Feedback { listing, household, viewing })
  })
}

pub fn is_logged(household: Int, viewing: Viewing) -> Bool {
  @logged.any(entry => entry.household == household and entry.viewing == viewing)
}

pub fn remove_feedback(household: Int, viewing: Viewing) {
  @saved.change(
    desk => desk.logged.retain(entry => entry.household != household or entry.viewing != viewing)
  )
}
