// The viewings that the agent has logged herself, which join the register's own.
import json { Json }
import ./buyers { Buyer, Viewing, Visit }
import ./house { Feature, House, max_bedrooms }
import ./households { Household }
import ./needs { Topic }

// Listings are numbered as they're taken on, so a house that's taken on again has new viewings.
pub data Feedback {
  listing: Int,
  household: Int,
  viewing: Viewing,
  booking: Int = 0,         // Which of their bookings in that listing they came to.
  carried_in: Int? = none,  // The listing in which its address was last corrected.
}

pub Feedback is Json

// A change to the address of one listing's house, which she said was still the same house.
pub data Correction { listing: Int, from: Text, to: Text }
pub Correction is Json

// The number alone doesn't say which house it was, since older saved work can have two under one.
pub fn Feedback.is_about(self, listing: Int, household: Int, house: House) -> Bool {
  @listing == listing and @household == household and @viewing.house.is_same_as(house)
}

pub fn Feedback.is_same_visit(self, other: Feedback) -> Bool {
  @booking == other.booking and @is_about(other.listing, other.household, other.viewing.house)
}

// Whether it was logged in this listing, or a correction has carried it along since that began.
pub fn Feedback.is_recent(self, listing: Int) -> Bool {
  @listing == listing or @carried_in == some(listing)
}

// Whether it's of the house that this listing has at this address, however long ago it was logged.
// With no address to go by, an older viewing could be of any house.
pub fn Feedback.is_of(self, listing: Int, address: Str) -> Bool {
  @viewing.house.is_at(address) and (@is_recent(listing) or @viewing.house.has_address())
}

pub fn Feedback.after(take self, correction: Correction) -> Feedback {
  if not @is_of(correction.listing, correction.from) { return self }
  Feedback { ..@at(correction.to), carried_in: correction.listing }
}

pub fn Feedback.at(take self, address: Str) -> Feedback {
  Feedback { ..self, viewing: Viewing { ..@viewing, house: House { ..@viewing.house, address } } }
}

// The viewing as its household's file has it. Those of two visits are never equal.
pub fn Feedback.filed(self) -> Viewing {
  Viewing { ..@viewing, visit: Visit { listing: @listing, booking: @booking } }
}

pub fn Feedback.is_filed_as(self, household: Int, viewing: Viewing) -> Bool {
  @household == household and @filed() == viewing
}

pub spec fn is_logged_for(household: Int, viewing: Viewing, logged: [Feedback]) -> Bool {
  any entry in logged { entry.is_filed_as(household, viewing) }
}

// These are in the order in which she began to log them. A correction or an Undo can move an entry
// in the log, but never changes its listing or its booking.
pub fn logged_for(household: Int, logged: [Feedback]) -> List<Viewing> {
  claim every viewing: Viewing {
    result.has(viewing) == is_logged_for(household, viewing, logged)
  }

  logged
    .filter(entry => entry.household == household)
    .sorted_by(entry => (entry.listing, entry.booking))
    .map(entry => entry.filed())
}

// Feedback adds to a household's history, and never changes what they declared.
pub fn with_feedback(household: Household, logged: [Feedback]) -> Household {
  claim identical(result, Household { ..household, members: result.members })
  claim result.members.size == household.members.size
  claim every at, buyer in household.members {
    identical(result.members[at], Buyer { ..buyer, viewings: result.members[at].viewings })
  }

  // None is lost, and none goes in another household's file.
  claim every at, buyer in household.members {
    every viewing: Viewing {
      result.members[at].viewings.has(viewing)
        == (buyer.viewings.has(viewing) or is_logged_for(household.id, viewing, logged))
    }
  }

  theirs = logged_for(household.id, logged)
  members = household.members.map(buyer => Buyer { ..buyer, viewings: buyer.viewings + theirs })
  Household { ..household, members }
}

// What someone could hold against this house. They can't miss a feature that it has.
pub fn possible_reasons(house: House) -> List<Topic> {
  var reasons: List<Topic> = [:price, :area, :kind]
  if house.bedrooms < max_bedrooms { reasons.push(:bedrooms) }
  reasons
    + Feature.all.filter(feature => not house.has(feature)).map(feature => Topic.feature(feature))
}
