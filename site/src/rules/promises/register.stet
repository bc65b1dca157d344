// What a change to the register does.
part of promises

// A change to the register leaves the rest of the desk, and every other household, as they were
// (see `amend` and `add_buyer`). So it can't move the price at which one of those drops away.
pub proof fn others_stay_put(before: Desk, after: Desk, register: [Buyer], household: Household) {
  require identical(after, Desk { ..before, changed: after.changed })
  require before.households(register).has(household) and after.households(register).has(household)

  spec file = with_feedback(household, before.logged)
  spec prospect = assess(file, before.switched_off, before.house, before.recent())
  claim prospect.id == household.id
  claim before.prospects(register).has(prospect) and after.prospects(register).has(prospect)

  prove before.files(register).has(file) and after.files(register).has(file)
}

// What they say now outranks what they did before.
pub proof fn nothing_set_aside_is_cited(
  household: Household,
  off: [Switch],
  house: House,
  recent: [Feedback],
) {
  claim every lesson in assess(household, off, house, recent).learned {
    every viewing in lesson.evidence { not household.is_set_aside(viewing, lesson.need.topic()) }
  }
}
