// Who is booked when she fills Saturday, and up to what price that can be done.
part of promises

// Filling books nobody whom the house doesn't suit, or who has said no or already come.
pub proof fn filling_books_only_the_willing(desk: Desk, register: [Buyer], id: Int) {
  require desk.filled(desk.prospects(register), desk.price).is_booked(id)
  require not desk.saturday.is_booked(id)
  claim any call in desk.calls(register) { call.id == id }
  claim not desk.has_refusal(id, desk.house) and not desk.came_in_this_listing(id)
}

// Nor does it book anyone whose file has a viewing at this address, whenever that was.
pub proof fn filling_brings_nobody_back(desk: Desk, register: [Buyer], household: Household) {
  require desk.files(register).has(household)
  require desk.filled(desk.prospects(register), desk.price).is_booked(household.id)
  require not desk.saturday.is_booked(household.id) and desk.house.has_address()
  claim every viewing in household.viewings() { not viewing.house.is_same_as(desk.house) }

  spec prospects = desk.prospects(register)
  prove any prospect in prospects {
    prospect.id == household.id and prospect.profile.last_viewing_on_file is none
  }

  spec theirs = assess(household, desk.switched_off, desk.house, desk.recent())
  prove prospects.has(theirs)
  prove every prospect in prospects { prospect.id != household.id or prospect == theirs }

  // So it's their own file that has no viewing there.
  prove theirs.profile.last_viewing_on_file is none
}

// Filling at the price that's offered, or any below it, leaves six bookings and none that has
// lapsed. Filling at any other price doesn't.
pub proof fn the_most_that_fills_is_exact(desk: Desk, register: [Buyer], price: Price) {
  spec prospects = desk.prospects(register)
  spec day = desk.filled(prospects, price)
  spec is_filled = not day.slots.has(none) and every prospect in prospects {
    not (day.is_booked(prospect.id) and desk.has_lapsed(prospect, price))
  }

  claim is_filled == (desk.most_that_fills(prospects) is some(most) and price <= most)

  prove every prospect in prospects {
    if desk.saturday.is_booked(prospect.id) { day.is_booked(prospect.id) }
  }
}
