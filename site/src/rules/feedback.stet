// The viewings that the agent has logged herself, which join the register's own.
import json { Json }
import ./buyers { Buyer, Viewing }
import ./house { Feature, House, max_bedrooms }
import ./needs { Topic }

// Listings are numbered as they're taken on, so a house that's taken on again has new viewings.
pub data Feedback { listing: Int, household: Int, viewing: Viewing }
pub Feedback is Json

// The number alone doesn't say which house it was, since older saved work can have two under one.
pub fn Feedback.is_about(self, listing: Int, household: Int, house: House) -> Bool {
  @listing == listing and @household == household and @viewing.house.is_same_as(house)
}

pub fn Feedback.at(self, address: Str) -> Feedback {
  Feedback { ..self, viewing: Viewing { ..@viewing, house: House { ..@viewing.house, address } } }
}

pub spec fn is_logged_for(household: Int, viewing: Viewing, logged: [Feedback]) -> Bool {
  any entry in logged { entry.household == household and entry.viewing == viewing }
}

// Feedback adds to a household's history, and never changes what they declared.
pub fn with_feedback(register: [Buyer], logged: [Feedback]) -> List<Buyer> {
  claim result.size == register.size
  claim every at, buyer in register {
    identical(result[at], Buyer { ..buyer, viewings: result[at].viewings })
  }

  // None is lost, and none goes in another household's file.
  claim every at, buyer in register {
    every viewing: Viewing {
      result[at].viewings.has(viewing)
        == (buyer.viewings.has(viewing) or is_logged_for(buyer.household, viewing, logged))
    }
  }

  register.map(buyer => {
    theirs = logged.filter(entry => entry.household == buyer.household)
    Buyer { ..buyer, viewings: buyer.viewings + theirs.map(entry => entry.viewing) }
  })
}

// What someone could hold against this house. They can't miss a feature that it has.
pub fn possible_reasons(house: House) -> List<Topic> {
  var reasons: List<Topic> = [:price, :area, :kind]
  if house.bedrooms < max_bedrooms { reasons.push(:bedrooms) }
  reasons
    + Feature.all.filter(feature => not house.has(feature)).map(feature => Topic.feature(feature))
}
