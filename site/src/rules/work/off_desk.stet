// Feedback leaves the desk while its form is open or it waits for an Undo, and the address may be
// corrected before it comes back.
part of work

// `corrections_heard` is how many corrections there had been when it left.
pub data OffDesk { entry: Feedback, corrections_heard: Int }

pub fn Desk.off_desk(self, take entry: Feedback) -> OffDesk {
  OffDesk { entry, corrections_heard: @corrections.size }
}

// It follows each correction that it missed.
fn Desk.caught_up(self, away: OffDesk) -> Feedback {
  var latest = copy away.entry
  for at, correction in @corrections {
    if at >= away.corrections_heard { latest = latest.after(correction) }
  }

  latest
}

// Logs what's in a feedback form. It's an edit if the form opened on feedback that was logged.
pub fn Desk.save_form(edit self, form: OffDesk, is_edit: Bool) {
  @log_feedback(@with_revision(@caught_up(form), is_edit))
}

// Gives feedback the revision at which its visit was first logged, which for a new one is now. An
// edit keeps its own even if another tab has removed the viewing meanwhile.
fn Desk.with_revision(self, given: Feedback, is_edit: Bool) -> Feedback {
  replaced: read Feedback? = @logged.first_where(entry => entry.is_same_visit(given))

  revision = match replaced {
    some(entry) => entry.viewing.revision
    none if is_edit => given.viewing.revision
    none => with_id(@changed, given.household)?.revision else 0
  }

  Feedback { ..given, viewing: Viewing { ..given.viewing, revision } }
}

// What Undo needs to put a viewing back.
pub data Removal {
  // Each has its place in the log. There's one, unless older saved work has the viewing twice.
  removed: List<(Size, OffDesk)>,
  // All that the log then had for that household's visit. Anything else has been logged since.
  known: List<Feedback>,
}

pub fn Desk.remove_feedback(edit self, household: Int, viewing: Viewing) -> Removal {
  claim identical(self, Desk { ..old self, logged: @logged })
  claim every entry: Feedback {
    is_removed = entry.household == household and entry.viewing == viewing
    @logged.has(entry) == (old @logged.has(entry) and not is_removed)
  }

  var removed = List<(Size, OffDesk)>()
  for at, entry in @logged {
    if entry.is_viewing(household, viewing) { removed.push((at, @off_desk(entry))) }
  }

  known =
    @logged.filter(entry => entry.household == household and entry.viewing.visit == viewing.visit)
  @logged.retain(entry => not entry.is_viewing(household, viewing))
  Removal { removed, known }
}

// Puts the viewing back, unless the same visit has been logged again since. It returns whether it
// did.
pub fn Desk.restore_feedback(edit self, removal: Removal) -> Bool {
  claim identical(self, Desk { ..old self, logged: @logged })
  claim every entry in old @logged { @logged.has(entry) }
  claim result == (@logged.size > old @logged.size)

  count = @logged.size
  for (at, away) in removal.removed {
    entry = @caught_up(away)
    is_logged_again = @logged.any(
      other => other.is_same_visit(entry) and (other == entry or not removal.known.has(other))
    )

    if not is_logged_again { @logged.insert(min(at, @logged.size), entry) }
  }

  @logged.size > count
}
