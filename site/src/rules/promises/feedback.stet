// What's in a household's file, and what logging feedback leaves alone.
part of promises

// A household's file, which is all that its lessons can cite, has the viewings in its members'
// entries and those logged for it, and no others.
pub proof fn a_file_has_its_own_viewings(
  household: Household,
  logged: [Feedback],
  viewing: Viewing,
) {
  spec is_registered = any buyer in household.members { buyer.viewings.has(viewing) }
  claim with_feedback(household, logged).viewings().has(viewing)
    == (is_registered or is_logged_for(household.id, viewing, logged))
}

// However alike two visits went, the file has both, and removing one isn't removing the other.
pub proof fn every_visit_is_filed(
  household: Household,
  logged: [Feedback],
  one: Feedback,
  other: Feedback,
) {
  require logged.has(one) and logged.has(other)
  require one.household == household.id and other.household == household.id
  require one.visit() != other.visit()

  spec viewings = with_feedback(household, logged).viewings()
  claim viewings.has(one.viewing) and viewings.has(other.viewing) and one.viewing != other.viewing
}

// This is all that `log_feedback` does, by its claims.
spec fn has_logged(before: Desk, after: Desk, given: Feedback) -> Bool {
  kept = before.logged.filter(entry => not entry.is_same_visit(given))
  identical(after, Desk { ..before, logged: after.logged }) and after.logged == kept + [given]
}

// Whatever is logged, every booking stays, that of whoever came isn't flagged, and each other
// household has the same prospects, and so the same bar.
pub proof fn feedback_moves_nobody_else(
  before: Desk,
  after: Desk,
  register: [Buyer],
  given: Feedback,
  household: Household,
) {
  require has_logged(before, after, given)
  require before.households(register).has(household) and household.id != given.household

  spec file = with_feedback(household, before.logged)
  spec prospect = assess(file, before.switched_off, before.house, before.recent())
  claim prospect.id == household.id
  claim before.prospects(register).has(prospect) and after.prospects(register).has(prospect)
  claim identical(after.saturday, before.saturday)
  claim every came in after.prospects(register) {
    if before.is_from_latest_booking(given, came.id) { not after.has_lapsed(came, after.price) }
  }

  their_feedback_is_kept(before, after, given, household.id)
  prove before.files(register).has(file) and after.files(register).has(file)
  prove identical(prospect, assess(file, after.switched_off, after.house, after.recent()))
}

// Wherever she leaves the slider after a booking, its feedback starts out the same.
pub proof fn trying_a_price_changes_no_feedback(desk: Desk, id: Int, date: Date, tried: Price) {
  require desk.saturday.asking_for(id) is not none
  claim Desk { ..desk, price: tried }.draft_feedback(id, date) == desk.draft_feedback(id, date)
}

// Saved work has feedback in another shape, and nothing is lost on the way there and back.
pub proof fn saving_changes_no_feedback(entry: Feedback) {
  claim Feedback.from_stand_in(entry.stand_in()) == some(entry)
}
