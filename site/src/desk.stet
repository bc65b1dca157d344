// The agent's work in progress, which is saved in the browser, and all that follows from it.
import json { Json }
import storage
import ./rules/house { House, Price }
import ./rules/search { call_list, search }
import ./town/homes
import ./town/register

data Desk { house: House, price: Price }
Desk is Json

const first_listing = homes.new_listings[0]

live saved = storage.slot("desk", Desk { house: first_listing.house, price: first_listing.price })

pub live house = @saved.value.house
pub live price = @saved.value.price
pub live prospects = search(register.entries, [], @house)
pub live calls = call_list(@prospects, @house, @price)

pub fn describe_house(described: House) { @saved.change(desk => desk.house = described) }

pub fn set_price(asking: Price) { @saved.change(desk => desk.price = asking) }
