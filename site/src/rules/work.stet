// The agent's work in progress, and the changes that she can make to it.
import json { Json }
import ./buyers { Buyer, Viewing }
import ./feedback { Feedback, with_feedback }
import ./house { House, Price }
import ./matching { Switch }
import ./saturday { Saturday }
import ./search { Prospect, call_list, search }

pub data Desk {
  house: House,
  price: Price,
  switched_off: List<Switch> = [],
  saturday: Saturday = Saturday(),
  listing: Int = 0,  // The number under which feedback on this house is logged.
  logged: List<Feedback> = [],
}

pub Desk is Json

pub fn Desk.prospects(self, register: [Buyer]) -> List<Prospect> {
  search(with_feedback(register, @logged), @switched_off, @house)
}

pub fn Desk.calls(self, register: [Buyer]) -> List<Prospect> {
  call_list(@prospects(register), @house, @price)
}

// Saturday is cleared and nobody has seen the new house, but the switches and the feedback stay.
pub fn Desk.take_on(edit self, house: House, price: Price) {
  claim identical(self, Desk { ..old self, house, price, saturday: Saturday(), listing: @listing })
  claim every household: Int { not @has_viewed(household) }

  var unused = 0
  while @logged.any(entry => entry.listing == unused) { unused += 1 }
  (@house, @price, @saturday, @listing) = (house, price, Saturday(), unused)
}

pub fn Desk.set_switch(edit self, switch: Switch, is_on: Bool) {
  claim identical(self, Desk { ..old self, switched_off: @switched_off })
  claim every other: Switch {
    @switched_off.has(other)
      == if other == switch { not is_on } else { old @switched_off.has(other) }
  }

  @switched_off.retain(other => other != switch)
  if not is_on { @switched_off.push(switch) }
}

// What a household made of the house that's on the desk, if that has been logged.
pub fn Desk.feedback_from(self, household: Int) -> Viewing? {
  @logged.first_where(entry => entry.listing == @listing and entry.household == household)?.viewing
}

pub fn Desk.has_viewed(self, household: Int) -> Bool {
  @logged.any(entry => entry.listing == @listing and entry.household == household)
}

// This replaces what that household said about this listing, and nothing else.
pub fn Desk.log_feedback(edit self, household: Int, viewing: Viewing) {
  claim identical(self, Desk { ..old self, logged: @logged })
  claim @feedback_from(household) == some(viewing)
  claim every entry: Feedback {
    is_replaced = entry.listing == @listing and entry.household == household
    @logged.has(entry)
      == if is_replaced { entry.viewing == viewing } else { old @logged.has(entry) }
  }

  listing = @listing
  @logged.retain(entry => entry.listing != listing or entry.household != household)
  @logged.push(Feedback { listing, household, viewing })
}

pub fn Desk.remove_feedback(edit self, household: Int, viewing: Viewing) {
  claim identical(self, Desk { ..old self, logged: @logged })
  claim every entry: Feedback {
    is_removed = entry.household == household and entry.viewing == viewing
    @logged.has(entry) == (old @logged.has(entry) and not is_removed)
  }

  @logged.retain(entry => entry.household != household or entry.viewing != viewing)
}
