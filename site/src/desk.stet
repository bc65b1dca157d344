// The agent's work in progress, which is saved in the browser, and all that follows from it.
import json { Json }
import storage
import ./rules/house { House, Price }
import ./rules/matching { Switch }
import ./rules/saturday { Saturday, Slot }
import ./rules/search { Prospect, call_list, search }
import ./town/homes { Listing }
import ./town/register

data Desk {
  house: House,
  price: Price,
  switched_off: List<Switch> = [],
  saturday: Saturday = Saturday(),
}

Desk is Json

const first_listing = homes.new_listings[0]

live saved = storage.slot("desk", Desk { house: first_listing.house, price: first_listing.price })

pub live house = @saved.value.house
pub live price = @saved.value.price
pub live switched_off = @saved.value.switched_off
pub live saturday = @saved.value.saturday
pub live prospects = search(register.entries, @switched_off, @house)
pub live calls = call_list(@prospects, @house, @price)

live invitable = @calls.map(call => call.id).filter(id => not @saturday.declined.has(id))

pub live can_fill =
  @saturday.first_free() is not none and @invitable.any(id => @saturday.slot_of(id) is none)

pub fn prospect(household: Int) -> Prospect {
  @prospects.first_where(each => each.id == household) else panic("no household has this id")
}

pub fn start_on(listing: Listing) {
  @saved.change(desk => {
    (desk.house, desk.price) = (listing.house, listing.price)
    desk.saturday = Saturday()
  })
}

pub fn describe_house(described: House) { @saved.change(desk => desk.house = described) }

pub fn set_price(asking: Price) { @saved.change(desk => desk.price = asking) }

pub fn set_switch(switch: Switch, is_on: Bool) {
  @saved.change(desk => {
    desk.switched_off.retain(other => other != switch)
    if not is_on { desk.switched_off.push(switch) }
  })
}

pub fn switch_all_on() { @saved.change(desk => desk.switched_off.clear()) }

pub fn book(household: Int) { @saved.change(desk => desk.saturday.book(household)) }

pub fn cancel_booking(household: Int) { @saved.change(desk => desk.saturday.cancel(household)) }

pub fn move_booking(household: Int, to: Slot) {
  @saved.change(desk => desk.saturday.move(household, to))
}

pub fn decline(household: Int) { @saved.change(desk => desk.saturday.decline(household)) }

pub fn reconsider(household: Int) { @saved.change(desk => desk.saturday.reconsider(household)) }

pub fn fill_saturday() {
  in_order = @calls.map(call => call.id)
  @saved.change(desk => desk.saturday.fill(in_order))
}
