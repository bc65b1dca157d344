// Saturday's six viewing slots, and the refusals since the house was taken on. A refusal is "Not
// interested" on the phone. Households go by their ids.
import json { Json }
import ./house { Price }

pub const slot_count = 6

pub type Slot = Int where 0 <= it < slot_count

// A household's bookings are numbered from 1, so that each can have feedback of its own.
pub data Booking { number: Int, asking: Price }

pub type Saturday {
  pub readonly slots: List<Int?>,
  pub readonly refusals: List<Int>,
  // Each household's latest, even if it's cancelled. Work that an earlier version saved has slots
  // with none.
  pub readonly bookings: Map<Int, Booking> = Map(),
}
  claim @slots.size == slot_count
  // No household holds two slots.
  // allow(slow-guard): There are only six.
  claim every one in 0..@slots.size {
    every other in 0..@slots.size {
      one == other or @slots[one] is none or @slots[one] != @slots[other]
    }
  }

pub Saturday is Json { refusals as "declined" }

pub fn Saturday.new() -> Saturday {
  Saturday { slots: [none, none, none, none, none, none], refusals: [] }
}

pub fn Saturday.is_booked(self, household: Int) -> Bool { @slots.has(some(household)) }

pub fn Saturday.can_invite(self, household: Int) -> Bool {
  not @is_booked(household) and not @refusals.has(household)
}

pub fn Saturday.slot_of(self, household: Int) -> Slot? { try @slots.find(some(household)) }

// The price at which they were last booked.
pub fn Saturday.asking_for(self, household: Int) -> Price? { @bookings.get(household)?.asking }

pub fn Saturday.booking_number(self, household: Int) -> Int {
  @bookings.get(household)?.number else 0
}

pub fn Saturday.first_free(self) -> Slot? { try @slots.find(none) }

pub fn Saturday.free_count(self) -> Int { @slots.count(slot => slot is none) }

pub fn Saturday.booked_count(self) -> Int { @slots.count(slot => slot is not none) }

// Each household that has gained a slot has a booking with a new number and this price, and every
// other's is as it was.
spec fn Saturday.records_just_new_bookings(self, before: Saturday, asking: Price) -> Bool {
  every id: Int {
    if @is_booked(id) and not before.is_booked(id) {
      @asking_for(id) == some(asking) and @booking_number(id) > before.booking_number(id)
    } else {
      @bookings.get(id) == before.bookings.get(id)
    }
  }
}

// Gives a household the earliest free slot. It does nothing if they have one, or the day is full.
pub fn Saturday.book(edit self, household: Int, asking: Price) {
  claim @slots.has(some(household)) == (old @slots.has(some(household)) or old @slots.has(none))
  claim every at, holder in old @slots {
    is_theirs = not old @is_booked(household) and old @first_free() == some(at)
    @slots[at] == if is_theirs { some(household) } else { holder }
  }

  claim every other: Int {
    if other != household { @refusals.has(other) == old @refusals.has(other) }
  }

  claim @records_just_new_bookings(old self, asking)

  if @slots.has(some(household)) { return }
  slot = @first_free() else return
  @slots[slot] = household
  @bookings[household] = Booking { number: @booking_number(household) + 1, asking }
  @refusals.retain(other => other != household)
}

// Books down the call list until the day is full, passing over those who have said no.
pub fn Saturday.fill(edit self, calls: [Int], asking: Price) {
  claim every at, holder in old @slots { holder is none or @slots[at] == holder }
  claim every household: Int { @refusals.has(household) == old @refusals.has(household) }

  // It books nobody who isn't on the list, or who has said no.
  claim every household: Int {
    if @is_booked(household) and not old @is_booked(household) {
      calls.has(household) and not @refusals.has(household)
    }
  }

  // Someone is left out only if the day is full, and never for anyone further down the list.
  claim every at, household in calls {
    if @can_invite(household) {
      @free_count() == 0 and every other: Int {
        if @is_booked(other) { old @is_booked(other) or calls[..at].has(other) }
      }
    }
  }

  claim if calls.all_distinct(household => household) {
    @free_count() == max(old @free_count() - calls.count(id => (old self).can_invite(id)), 0)
  }

  claim @records_just_new_bookings(old self, asking)

  for done, household in calls {
    invariant @records_just_new_bookings(old self, asking)

    invariant every id: Int { @refusals.has(id) == old @refusals.has(id) }
    invariant every id: Int {
      if old @is_booked(id) { @is_booked(id) }
    }

    invariant every id: Int {
      if @is_booked(id) { old @is_booked(id) or calls[..done].has(id) }
    }

    invariant every at in 0..done {
      if @can_invite(calls[at]) {
        @free_count() == 0 and every other: Int {
          if @is_booked(other) { old @is_booked(other) or calls[..at].has(other) }
        }
      }
    }

    invariant if calls.all_distinct(id => id) {
      @free_count()
        == max(old @free_count() - calls[..done].count(id => (old self).can_invite(id)), 0)
    }

    if not @refusals.has(household) { @book(household, asking) }
  }
}

pub fn Saturday.cancel(edit self, household: Int) {
  claim every at, holder in old @slots {
    @slots[at] == if holder == some(household) { none } else { holder }
  }

  claim identical(@refusals, old @refusals) and identical(@bookings, old @bookings)

  if @slot_of(household) is some(slot) { @slots[slot] = none }
}

// Whoever holds the new slot takes the old one, and nobody else's time changes.
pub fn Saturday.move(edit self, household: Int, to: Slot) {
  claim every holder in old @slots { @slots.has(holder) }
  claim if old @is_booked(household) { @slots[to] == some(household) }
  claim every at, holder in old @slots {
    if holder == some(household) {
      @slots[at] == (old @slots)[to]
    } else {
      @slots[at] == holder or (at == to and old @is_booked(household))
    }
  }

  claim identical(@refusals, old @refusals) and identical(@bookings, old @bookings)

  if @slot_of(household) is some(from) { @slots.swap(from, to) }
}

// Takes in a refusal that was given earlier, and so leaves them any slot that they hold.
pub fn Saturday.carry_refusal(edit self, household: Int) {
  claim identical(@slots, old @slots) and identical(@bookings, old @bookings)
  claim every other: Int {
    @refusals.has(other) == (other == household or old @refusals.has(other))
  }

  if not @refusals.has(household) { @refusals.push(household) }
}

// They've just said no, and so give up any slot.
pub fn Saturday.record_refusal(edit self, household: Int) {
  claim every at, holder in old @slots {
    @slots[at] == if holder == some(household) { none } else { holder }
  }

  claim every other: Int {
    @refusals.has(other) == (other == household or old @refusals.has(other))
  }

  claim identical(@bookings, old @bookings)

  @cancel(household)
  @carry_refusal(household)
}

pub fn Saturday.clear_refusal(edit self, household: Int) {
  claim identical(@slots, old @slots) and identical(@bookings, old @bookings)
  claim every other: Int {
    @refusals.has(other) == (other != household and old @refusals.has(other))
  }

  @refusals.retain(other => other != household)
}

// Forgets every household but these, and moves nobody.
pub fn Saturday.keep_only(edit self, households: [Int]) {
  claim every at, holder in old @slots {
    @slots[at] == if holder is some(id) and households.has(id) { holder } else { none }
  }

  claim every id: Int {
    @refusals.has(id) == (old @refusals.has(id) and households.has(id))
  }

  claim every id in households { @bookings.get(id) == old @bookings.get(id) }

  @slots =
    @slots.map(holder => if holder is some(id) and households.has(id) { holder } else { none })
  @refusals.retain(id => households.has(id))
  @bookings.retain((id, _) => households.has(id))
}
