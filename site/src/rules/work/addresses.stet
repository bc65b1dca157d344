// Takes on another house, or corrects the address of this one.
part of work

// Saturday is cleared and nobody has come yet, but the register, the switches and the feedback
// stay. So do the refusals, unless there's no address to keep them with.
pub fn Desk.take_on(edit self, house: House, price: Price) {
  claim @house == house and @price == price and identical(@saturday, Saturday())
  claim identical(@switched_off, old @switched_off) and identical(@logged, old @logged)
  claim identical(@changed, old @changed)
  claim @listing > old @listing and every household: Int { not @came_in_this_listing(household) }
  claim every household: Int {
    every place: House {
      if place.has_address() {
        @has_refusal(household, place) == old @has_refusal(household, place)
      }
    }
  }

  if @house.has_address() {
    for household in @saturday.refusals {
      @earlier_refusals.push(Refusal { household, address: @house.address })
    }
  }

  // A number is never used twice, since a form or a question may still be open on the last house.
  var unused = @listing + 1
  while @logged.any(entry => entry.visit().listing == unused) { unused += 1 }
  (@house, @price, @saturday, @listing) = (house, price, Saturday(), unused)
}

// Takes on another house that differs from this one only in its address.
pub fn Desk.readdress(edit self, address: Str) { @take_on(House { ..@house, address }, @price) }

// Whether a new address would leave work behind, so that she has to be asked what she means by it.
// `removals` are those that she could still undo. Once she's midway through typing, the address is
// only one that she's passing, and any older refusals and viewings there are another house's.
fn Desk.must_ask_about_address(self, is_midway: Bool, removals: [Removal]) -> Bool {
  if @saturday.booked_count() > 0 or not @saturday.refusals.is_empty() { return true }
  if is_midway { return not @recent().is_empty() }

  @earlier_refusals.any(refusal => @house.is_at(refusal.address))
    or @carried_count() > 0
    or @removed_count(removals) > 0
}

// Takes on the address that she's typing, unless she has to be asked. It returns whether it did.
pub fn Desk.try_readdress(edit self, address: Str, is_midway: Bool, removals: [Removal]) -> Bool {
  claim if result { @house.address == address } else { identical(self, old self) }
  claim if result {
    every id: Int {
      not (old @saturday.is_booked(id)
        or old @saturday.refusals.has(id)
        or old @came_in_this_listing(id))
    }
  }

  claim if result and not is_midway and old @house.has_address() {
    every entry in @logged { not entry.viewing.house.is_same_as(old @house) }
  }

  if @must_ask_about_address(is_midway, removals) { return false }
  @readdress(address)
  true
}

// How many viewings a correction would move.
pub fn Desk.carried_count(self) -> Int {
  @logged.count(entry => entry.belongs_to_house(@listing, @house.address))
}

// How many more it would move, if each of these removals were undone.
pub fn Desk.removed_count(self, removals: [Removal]) -> Int {
  removals.count(
    removal => removal.removed.any(
      ((_, away)) => @caught_up(away).belongs_to_house(@listing, @house.address)
    )
  )
}

// The house's bookings, refusals and logged viewings go with it. A refusal from before it was
// taken on also stays at the old address, which may be a real house that was typed by mistake.
pub fn Desk.correct_address(edit self, address: Str) {
  claim @house == House { ..old @house, address } and @price == old @price
  claim @listing == old @listing and identical(@switched_off, old @switched_off)
  claim identical(@saturday.slots, old @saturday.slots)
  claim identical(@saturday.bookings, old @saturday.bookings)
  claim identical(@earlier_refusals, old @earlier_refusals) and identical(@changed, old @changed)
  claim every id: Int {
    if old @has_refusal(id, @house) { @has_refusal(id, @house) }
  }

  claim @logged.size == old @logged.size
  claim every at, entry in old @logged {
    is_carried = entry.viewing.house.is_same_as(old @house)
      and (old @house.has_address() or old @recent().has(entry))
    moved = Feedback { ..entry.at(address), carried_in: @listing }
    @logged[at] == if is_carried { moved } else { entry }
  }

  spec made = Correction { listing: old @listing, from: old @house.address, to: address }
  claim @corrections == old @corrections + [made]
  claim every at, entry in old @logged { @logged[at] == entry.after(made) }

  var day = copy @saturday
  for done, refusal in @earlier_refusals {
    invariant every each in @earlier_refusals[..done] {
      if @house.is_at(each.address) { day.refusals.has(each.household) }
    }

    if @house.is_at(refusal.address) { day.carry_refusal(refusal.household) }
  }

  @saturday = day
  correction = Correction { listing: @listing, from: @house.address, to: address }
  @logged = @logged.map(entry => entry.after(correction))
  @corrections.push(correction)
  @house.address = address
}
