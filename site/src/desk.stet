// The agent's work in progress, which is saved in the browser, and all that follows from it.
import json { Json }
import storage
import ./rules/house { House, Price }
import ./rules/matching { Switch }
import ./rules/search { Prospect, call_list, search }
import ./town/homes { Listing }
import ./town/register

data Desk { house: House, price: Price, switched_off: List<Switch> = [] }
Desk is Json

const first_listing = homes.new_listings[0]

live saved = storage.slot("desk", Desk { house: first_listing.house, price: first_listing.price })

pub live house = @saved.value.house
pub live price = @saved.value.price
pub live switched_off = @saved.value.switched_off
pub live prospects = search(register.entries, @switched_off, @house)
pub live calls = call_list(@prospects, @house, @price)

pub fn prospect(household: Int) -> Prospect {
  @prospects.first_where(each => each.id == household) else panic("no household has this id")
}

pub fn start_on(listing: Listing) {
  @saved.change(desk => (desk.house, desk.price) = (listing.house, listing.price))
}

pub fn describe_house(described: House) { @saved.change(desk => desk.house = described) }

pub fn set_price(asking: Price) { @saved.change(desk => desk.price = asking) }

pub fn set_switch(switch: Switch, is_on: Bool) {
  @saved.change(desk => {
    desk.switched_off.retain(other => other != switch)
    if not is_on { desk.switched_off.push(switch) }
  })
}

pub fn switch_all_on() { @saved.change(desk => desk.switched_off.clear()) }
