// The agent's work in progress, and the lists that follow from it. The changes that she can make to
// it are in the parts, by subject.
import json { Json }
import time { Date }
import ./buyers { Buyer, Viewing, Visit }
import ./feedback { Correction, Feedback, with_feedback }
import ./house { House, Price, max_price }
import ./households { Household }
import ./matching { Switch }
import ./saturday { Saturday }
import ./search { Prospect, call_list, highest_price_for, search }
import ./upkeep {
  Change, InvalidChange, amended, check_entry, is_acceptable, keeps_viewings, with_changes, with_id,
}

part work/addresses
part work/filling
part work/off_desk
part work/reading
part work/refusals
part work/register
part work/visits

pub data Desk {
  house: House,
  price: Price,
  switched_off: List<Switch> = [],
  saturday: Saturday = Saturday(),
  listing: Int = 0,  // The number under which feedback on this house is logged.
  logged: List<Feedback> = [],
  earlier_refusals: List<Refusal> = [],  // Saturday has those since this house was taken on.
  changed: List<Household> = [],         // Each is new, or takes the place of the register's own.
  corrections: List<Correction> = [],    // Feedback that's off the desk catches up with these.
}

pub Desk is Json

pub fn Desk.households(self, register: [Buyer]) -> List<Household> {
  with_changes(register, @changed)
}

pub spec fn Desk.is_registered(self, id: Int, register: [Buyer]) -> Bool {
  register.any(buyer => buyer.household == id) or @changed.any(household => household.id == id)
}

// Those households, with the viewings that she has logged.
pub fn Desk.files(self, register: [Buyer]) -> List<Household> {
  @households(register).map(household => with_feedback(household, @logged))
}

// The feedback on this house that has been logged or carried along since it was taken on.
pub fn Desk.recent(self) -> List<Feedback> { @logged.filter(entry => @is_recent(entry)) }

pub fn Desk.is_recent(self, entry: Feedback) -> Bool {
  entry.is_logged_or_carried_in(@listing) and entry.viewing.house.is_same_as(@house)
}

pub fn Desk.prospects(self, register: [Buyer]) -> List<Prospect> {
  claim result.all_distinct(prospect => prospect.id)
  claim every id: Int {
    @is_registered(id, register) == any prospect in result { prospect.id == id }
  }

  search(@files(register), @switched_off, @house, @recent())
}

pub fn Desk.calls(self, register: [Buyer]) -> List<Prospect> {
  call_list(@prospects(register), @house, @price)
}

pub fn Desk.set_switch(edit self, switch: Switch, is_on: Bool) {
  claim identical(self, Desk { ..old self, switched_off: @switched_off })
  claim every other: Switch {
    @switched_off.has(other)
      == if other == switch { not is_on } else { old @switched_off.has(other) }
  }

  @switched_off.retain(other => other != switch)
  if not is_on { @switched_off.push(switch) }
}
