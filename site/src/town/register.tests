import ../rules/households { gather }
import ../rules/search { call_list, search }

test "35 entries make 30 households" { expect entries.size == 35 and gather(entries).size == 30 }

test "nobody turned a house down for lacking something that it had" {
  for viewing in entries.flat_map(buyer => buyer.viewings) {
    for feature in viewing.house.features { expect not viewing.blames(:feature(feature)) }
  }
}

test "every new listing has someone to call" {
  for listing in homes.new_listings {
    calls = call_list(search(entries, [], listing.house), listing.house, listing.price)
    expect calls.size >= 3
  }
}
