// The viewings that the agent has logged herself, which join the register's own.
import json { Json }
import ./buyers { Buyer, Viewing }
import ./house { Feature, House, max_bedrooms }
import ./households { Household }
import ./needs { Topic }

// Listings are numbered as they're taken on, so a house that's taken on again has new viewings.
pub data Feedback { listing: Int, household: Int, viewing: Viewing }
pub Feedback is Json

// The number alone doesn't say which house it was, since older saved work can have two under one.
pub fn Feedback.is_about(self, listing: Int, household: Int, house: House) -> Bool {
  @listing == listing and @household == household and @viewing.house.is_same_as(house)
}

pub fn Feedback.at(self, address: Str) -> Feedback {
  Feedback { ..self, viewing: Viewing { ..@viewing, house: House { ..@viewing.house, address } } }
}

pub spec fn is_logged_for(household: Int, viewing: Viewing, logged: [Feedback]) -> Bool {
  any entry in logged { entry.household == household and entry.viewing == viewing }
}

// Feedback adds to a household's history, and never changes what they declared.
pub fn with_feedback(household: Household, logged: [Feedback]) -> Household {
  claim identical(result, Household { ..household, members: result.members })
  claim result.members.size == household.members.size
  claim every at, buyer in household.members {
    identical(result.members[at], Buyer { ..buyer, viewings: result.members[at].viewings })
  }

  // None is lost, and none goes in another household's file.
  claim every at, buyer in household.members {
    every viewing: Viewing {
      result.members[at].viewings.has(viewing)
        == (buyer.viewings.has(viewing) or is_logged_for(household.id, viewing, logged))
    }
  }

  // A correction or an Undo can move an entry in the log, but its listing still says when it began.
  theirs = logged
    .filter(entry => entry.household == household.id)
    .sorted_by(entry => entry.listing)
    .map(entry => entry.viewing)
  members = household.members.map(buyer => Buyer { ..buyer, viewings: buyer.viewings + theirs })
  Household { ..household, members }
}

// `recent` is the feedback since the house was taken on. For a house with no address only that
// counts, or else it would pass for any other like it.
pub fn is_of_house(viewing: Viewing, household: Int, house: House, recent: [Feedback]) -> Bool {
  viewing.house.is_same_as(house)
    and (house.has_address()
      or recent.any(entry => entry.household == household and entry.viewing == viewing))
}

pub fn last_viewing_of(house: House, file: Household, recent: [Feedback]) -> Viewing? {
  claim if result is some(last) {
    file.viewings().has(last) and is_of_house(last, file.id, house, recent)
  }

  claim every viewing in file.viewings() {
    if is_of_house(viewing, file.id, house, recent) {
      result is some(last) and viewing.date <= last.date
    }
  }

  file.viewings().last_where(viewing => is_of_house(viewing, file.id, house, recent))
}

// What someone could hold against this house. They can't miss a feature that it has.
pub fn possible_reasons(house: House) -> List<Topic> {
  var reasons: List<Topic> = [:price, :area, :kind]
  if house.bedrooms < max_bedrooms { reasons.push(:bedrooms) }
  reasons
    + Feature.all.filter(feature => not house.has(feature)).map(feature => Topic.feature(feature))
}
