import ../rules/checklist { checklist }
import ../rules/house { House }
import ../rules/households { gather }
import ../rules/search { call_list, search }

type Thousands = Int where 200 <= it <= 850

test "35 entries make 30 households" { expect entries.size == 35 and gather(entries).size == 30 }

test "nobody turned a house down for lacking something that it had" {
  for viewing in entries.flat_map(buyer => buyer.viewings) {
    for feature in viewing.house.features { expect not viewing.blames(:feature(feature)) }
  }
}

test "every new listing has someone to call" {
  for listing in homes.new_listings {
    calls = call_list(search(gather(entries), [], listing.house, []), listing.house, listing.price)
    expect calls.size >= 3
  }
}

test "for any house, the checklist that's shown agrees with the call list" (
  house: House,
  thousands: Thousands,
) {
  price = thousands * 1000
  for prospect in search(gather(entries), [], house, []) {
    marks = checklist(prospect.profile, house, price).map(check => check.mark)
    looks_suited = not marks.has(:broken)
      and marks.count(mark => mark == :compromise) <= 1
      and price <= prospect.profile.household.ceiling()
    expect prospect.is_in(price) == looks_suited
  }
}
