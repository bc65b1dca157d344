// The viewings that the agent has logged herself, which join the register's own.
import json { Json }
import ./buyers { Buyer, Viewing, Visit }
import ./house { Feature, House, max_bedrooms }
import ./households { Household }
import ./needs { Topic }

// One viewing that she logged, just as its household's file has it.
pub data Feedback {
  household: Int,
  viewing: Viewing,
  carried_in: Int? = none,  // The listing in which its address was last corrected.
} where viewing.visit is not none

pub Feedback is Json

// Saved work has the visit beside the viewing, where earlier versions of the page look for it.
pub data SavedFeedback {
  listing: Int,
  household: Int,
  viewing: Viewing,
  booking: Int = 0,
  carried_in: Int? = none,
}

pub Feedback is StandIn {
  fn stand_in(self) -> SavedFeedback {
    SavedFeedback {
      listing: @visit().listing,
      household: @household,
      viewing: Viewing { ..@viewing, visit: none },
      booking: @visit().booking,
      carried_in: @carried_in,
    }
  }

  fn from_stand_in(take saved: SavedFeedback) -> Feedback? {
    SavedFeedback { listing, household, viewing, booking, carried_in } = take saved
    Feedback {
      household,
      viewing: Viewing { ..viewing, visit: Visit { listing, booking } },
      carried_in,
    }
  }
}

// A change to the address of one listing's house, which she said was still the same house.
pub data Correction { listing: Int, from: Text, to: Text }
pub Correction is Json

pub fn Feedback.visit(self) -> Visit { @viewing.visit else panic("feedback is from a visit") }

// The comparisons below go from the narrowest to the widest.

// Whether it's this very viewing, with all that was said at it.
pub fn Feedback.is_viewing(self, household: Int, viewing: Viewing) -> Bool {
  @household == household and @viewing == viewing
}

// Whether it's from this one booking of theirs, whatever was said at it.
pub fn Feedback.is_from_visit(self, household: Int, visit: Visit, house: House) -> Bool {
  @visit().booking == visit.booking and @is_from_listing(household, visit.listing, house)
}

pub fn Feedback.is_same_visit(self, other: Feedback) -> Bool {
  @is_from_visit(other.household, other.visit(), other.viewing.house)
}

// Whether it's from any booking of theirs in this listing. The number alone doesn't say which house
// it was, since older saved work can have two under one.
pub fn Feedback.is_from_listing(self, household: Int, listing: Int, house: House) -> Bool {
  @household == household and @visit().listing == listing and @viewing.house.is_same_as(house)
}

// Whether it was logged in this listing, or a correction has carried it along since that began.
pub fn Feedback.is_logged_or_carried_in(self, listing: Int) -> Bool {
  @visit().listing == listing or @carried_in == some(listing)
}

// Whether it's of the house that this listing has at this address, however long ago it was logged.
pub fn Feedback.belongs_to_house(self, listing: Int, address: Str) -> Bool {
  @viewing.counts_for(address, @is_logged_or_carried_in(listing))
}

pub fn Feedback.after(take self, correction: Correction) -> Feedback {
  if not @belongs_to_house(correction.listing, correction.from) { return self }
  Feedback { ..@at(correction.to), carried_in: correction.listing }
}

pub fn Feedback.at(take self, address: Str) -> Feedback {
  Feedback { ..self, viewing: Viewing { ..@viewing, house: House { ..@viewing.house, address } } }
}

pub spec fn is_logged_for(household: Int, viewing: Viewing, logged: [Feedback]) -> Bool {
  any entry in logged { entry.is_viewing(household, viewing) }
}

// These are in the order in which she began to log them. An edit or an Undo can move an entry in
// the log, but never changes its visit.
pub fn logged_for(household: Int, logged: [Feedback]) -> List<Viewing> {
  claim every viewing: Viewing {
    result.has(viewing) == is_logged_for(household, viewing, logged)
  }

  logged
    .filter(entry => entry.household == household)
    .sorted_by(entry => (entry.visit().listing, entry.visit().booking))
    .map(entry => entry.viewing)
}

// Feedback adds to a household's history, and never changes what they declared.
pub fn with_feedback(household: Household, logged: [Feedback]) -> Household {
  claim identical(result, Household { ..household, members: result.members })
  claim result.members.size == household.members.size
  claim every at, buyer in household.members {
    identical(result.members[at], Buyer { ..buyer, viewings: result.members[at].viewings })
  }

  // None is lost, and none goes in another household's file.
  claim every at, buyer in household.members {
    every viewing: Viewing {
      result.members[at].viewings.has(viewing)
        == (buyer.viewings.has(viewing) or is_logged_for(household.id, viewing, logged))
    }
  }

  theirs = logged_for(household.id, logged)
  members = household.members.map(buyer => Buyer { ..buyer, viewings: buyer.viewings + theirs })
  Household { ..household, members }
}

// What someone could hold against this house. They can't miss a feature that it has.
pub fn possible_reasons(house: House) -> List<Topic> {
  var reasons: List<Topic> = [:price, :area, :kind]
  if house.bedrooms < max_bedrooms { reasons.push(:bedrooms) }
  reasons
    + Feature.all.filter(feature => not house.has(feature)).map(feature => Topic.feature(feature))
}
