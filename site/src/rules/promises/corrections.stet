// What correcting an address does to the viewings there.
part of promises

// Two viewings of one house are still that after a correction, which is all that's done to the log
// (see `correct_address`) or to feedback that comes back to it.
pub proof fn a_correction_splits_no_house(made: Correction, one: Feedback, other: Feedback) {
  spec are_its_own = one.belongs_to_house(made.listing, made.from)
    and other.belongs_to_house(made.listing, made.from)

  require one.viewing.house.is_same_as(other.viewing.house)
  require one.viewing.house.has_address() or are_its_own

  claim one.after(made).viewing.house.is_same_as(other.after(made).viewing.house)

  // They stay the house's own even if its address is cleared, and so follow the next one too.
  claim if are_its_own { one.after(made).belongs_to_house(made.listing, made.to) }
}
