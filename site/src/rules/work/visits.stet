// Who has come to see the house, and the feedback that she logs for each visit.
part of work

pub fn Desk.latest_visit(self, household: Int) -> Visit {
  Visit { listing: @listing, booking: @saturday.booking_number(household) }
}

// The household is compared first, which spares looking up its booking for the rest of the log.
pub fn Desk.is_from_latest_booking(self, entry: Feedback, household: Int) -> Bool {
  entry.household == household and entry.is_from_visit(household, @latest_visit(household), @house)
}

pub fn Desk.came_to_latest_booking(self, household: Int) -> Bool {
  claim result == (@feedback_from(household) is not none)

  @logged.any(entry => @is_from_latest_booking(entry, household))
}

// At any booking since the house was taken on. Their file may have earlier viewings too.
pub fn Desk.came_in_this_listing(self, household: Int) -> Bool {
  claim if @came_to_latest_booking(household) { result }

  @logged.any(entry => entry.is_from_listing(household, @listing, @house))
}

// What a household made of the house at their latest booking, if that has been logged.
pub fn Desk.feedback_from(self, household: Int) -> Viewing? {
  claim if result is some(viewing) { viewing.house.is_same_as(@house) }

  @logged.first_where(entry => @is_from_latest_booking(entry, household))?.viewing
}

// What a booking's feedback form starts with. An edit starts from what was logged, with its date,
// its house and its asking price.
pub fn Desk.draft_feedback(self, household: Int, date: Date) -> Feedback {
  claim @is_from_latest_booking(result, household)
  claim match @feedback_from(household) {
    some(logged) => result.viewing == logged
    none => result.viewing.asking == (@saturday.asking_for(household) else @price)
  }

  asking = @saturday.asking_for(household) else @price
  fresh = Viewing { date, house: @house, asking, reaction: :liked, visit: @latest_visit(household) }
  Feedback { household, viewing: @feedback_from(household) else fresh }
}

// This replaces what that household said about that house at that booking, and nothing else.
pub fn Desk.log_feedback(edit self, given: Feedback) {
  claim identical(self, Desk { ..old self, logged: @logged })
  claim if @is_from_latest_booking(given, given.household) {
    @feedback_from(given.household) == some(given.viewing)
  }

  claim @logged == old @logged.filter(entry => not entry.is_same_visit(given)) + [given]

  // Nothing is lost that was said by another household, at another booking or of another house.
  claim every entry in old @logged {
    is_edited = entry.household == given.household
      and entry.viewing.visit == given.viewing.visit
      and entry.viewing.house.is_same_as(given.viewing.house)
    is_edited or @logged.has(entry)
  }

  @logged.retain(entry => not entry.is_same_visit(given))
  @logged.push(given)
}
