// Reads saved work back.
part of work

// Whatever text was saved, the diary can look up everyone who holds a slot.
pub fn read_desk(saved: Str, register: [Buyer]) -> Desk? {
  claim if result is some(desk) {
    every id: Int {
      if desk.saturday.is_booked(id) { desk.is_registered(id, register) }
    }
  }

  var desk = try json.try_decode<Desk>(saved)
  desk.keep_to(register)
  desk
}

// Saved work may be from a page with another register. This forgets the households that this one
// doesn't have, and keeps all the rest.
pub fn Desk.keep_to(edit self, register: [Buyer]) {
  claim @house == old @house and @price == old @price and @listing == old @listing
  claim identical(@changed, old @changed)
  claim every at, holder in old @saturday.slots {
    is_kept = holder is some(id) and @is_registered(id, register)
    @saturday.slots[at] == if is_kept { holder } else { none }
  }

  claim every id: Int {
    @saturday.refusals.has(id) == (old @saturday.refusals.has(id) and @is_registered(id, register))
  }

  claim every id: Int {
    if @is_registered(id, register) { @saturday.bookings.get(id) == old @saturday.bookings.get(id) }
  }

  claim every switch: Switch {
    @switched_off.has(switch)
      == (old @switched_off.has(switch) and @is_registered(switch.household, register))
  }

  claim every entry: Feedback {
    @logged.has(entry) == (old @logged.has(entry) and @is_registered(entry.household, register))
  }

  claim every refusal: Refusal {
    @earlier_refusals.has(refusal)
      == (old @earlier_refusals.has(refusal) and @is_registered(refusal.household, register))
  }

  known = register.map(buyer => buyer.household) + @changed.map(household => household.id)
  @saturday.keep_only(known)
  @switched_off.retain(switch => known.has(switch.household))
  @logged.retain(entry => known.has(entry.household))
  @earlier_refusals.retain(refusal => known.has(refusal.household))
}
