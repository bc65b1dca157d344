// Saturday's six viewing slots, and who has been rung and said no. Households go by their ids.
import json { Json }

pub const slot_count = 6

pub type Slot = Int where 0 <= it < slot_count

pub type Saturday { pub readonly slots: List<Int?>, pub readonly declined: List<Int> }
  claim @slots.size == slot_count
  // No household holds two slots.
  // allow(slow-guard): There are only six.
  claim every one in 0..@slots.size {
    every other in 0..@slots.size {
      one == other or @slots[one] is none or @slots[one] != @slots[other]
    }
  }

pub Saturday is Json

pub fn Saturday.new() -> Saturday {
  Saturday { slots: [none, none, none, none, none, none], declined: [] }
}

pub fn Saturday.slot_of(self, household: Int) -> Slot? { try @slots.find(some(household)) }

pub fn Saturday.first_free(self) -> Slot? { try @slots.find(none) }

pub fn Saturday.booked_count(self) -> Int { @slots.count(slot => slot is not none) }

// Gives a household the earliest free slot. It does nothing if they have one, or the day is full.
pub fn Saturday.book(edit self, household: Int) {
  claim @slots.has(some(household)) == (old @slots.has(some(household)) or old @slots.has(none))
  claim every at, holder in old @slots { holder is none or @slots[at] == holder }

  if @slots.has(some(household)) { return }
  slot = @first_free() else return
  @slots[slot] = household
  @declined.retain(other => other != household)
}

// Books down the call list until the day is full, passing over those who have said no.
pub fn Saturday.fill(edit self, calls: [Int]) {
  for household in calls {
    if not @declined.has(household) { @book(household) }
  }
}

pub fn Saturday.cancel(edit self, household: Int) {
  claim every at, holder in old @slots {
    @slots[at] == if holder == some(household) { none } else { holder }
  }

  if @slot_of(household) is some(slot) { @slots[slot] = none }
}

// Whoever holds the new slot takes the old one, and nobody else's time changes.
pub fn Saturday.move(edit self, household: Int, to: Slot) {
  claim every holder in old @slots { @slots.has(holder) }

  if @slot_of(household) is some(from) { @slots.swap(from, to) }
}

pub fn Saturday.decline(edit self, household: Int) {
  @cancel(household)
  if not @declined.has(household) { @declined.push(household) }
}

pub fn Saturday.reconsider(edit self, household: Int) {
  @declined.retain(other => other != household)
}
