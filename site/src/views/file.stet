// One household's file: what they declared, what was inferred, and every viewing.
import icons { Icon }
import widgets/dialog
import widgets/toasts
import ../desk
import ../lesson_words
import ../rules/buyers { Viewing }
import ../rules/households { Household }
import ../rules/search { Prospect }
import ../words { pounds }
import ./call_list { Contact }
import ./checks { Checks, MarksKey }
import ./entries { Entries }
import ./inferences { Inferences }
import ./picture { Picture }

var opened: Int? = none

task close_if_gone {
  run while @opened is some(id) and not desk.has_household(id)

  @opened = none
}

// A household's name, which opens its file.
pub view FileLink(household: Household, is_short: Bool = false) {
  <button class="plain file-link" aria-haspopup="dialog" on.click={@opened = household.id}>
    if is_short { {desk.short_name(household.id)} } else { {desk.full_name(household.id)} }
  </button>
}

pub view OpenFile() {
  if @opened is some(id) and desk.has_household(id) {
    <dialog.Sheet
      side={:right}
      class="file"
      aria-label="Household's file"
      on.close={@opened = none}
    >
      <Contents prospect={desk.prospect(id)}/>
    </dialog.Sheet>
  }
}

view Contents(prospect: Prospect) {
  household = prospect.profile.household
  viewings = household.viewings().reversed()

  <div class="contents">
    <header>
      <div>
        <h2>{words.full_name(household)}</h2>
        <Contact household={household}/>
      </div>
      <button class="ghost icon" aria-label="Close" on.click={@opened = none}>
        <Icon name={icons.x}/>
      </button>
    </header>
    <Looking household={household}/>
    if household.is_looking { <Fit prospect={prospect}/> }
    <Entries household={household}/>
    <Restated household={household}/>
    <section>
      <h3>"What their viewings suggest"</h3>
      if prospect.learned.is_empty() {
        <p class="muted">"Nothing yet, so they're taken at their word."</p>
      }
      <Inferences prospect={prospect}/>
    </section>
    <section class="viewings" tabindex="-1">
      <h3>{viewings.size.with_noun("viewing", "viewings")}</h3>
      for viewing in viewings key viewing { <PastViewing viewing={viewing} household={household}/> }
    </section>
  </div>
}

view Looking(household: Household) {
  <div class="looking" class.stopped={not household.is_looking}>
    if not household.is_looking {
      <p><b>"No longer looking."</b>" They're left out of every search."</p>
    }
    <button
      class="small"
      on.click={_ = desk.amend(household.id, :set_looking(not household.is_looking))}
    >
      if household.is_looking { "Mark as no longer looking" } else { "Put them back" }
    </button>
  </div>
}

view Fit(prospect: Prospect) {
  <section>
    <h3>
      "{desk.house_name} at {pounds(desk.price)} "
      if prospect.is_in(desk.price) { "suits them" } else { "doesn't suit them" }
    </h3>
    <Checks profile={prospect.profile}/>
    <MarksKey/>
  </section>
}

view Restated(household: Household) {
  if not household.restated.is_empty() {
    <section class="restated" tabindex="-1">
      <h3>"What they've restated"</h3>
      <p class="muted">"On each of these, the viewings logged before it are set aside."</p>
      for point in household.restated {
        label = lesson_words.point(point.topic)

        <div class="point">
          <p><b>{label}</b>", restated on {words.date(point.date)}"</p>
          <button
            class="small"
            aria-label="Count earlier viewings again: {label}"
            on.click={_ = desk.amend(household.id, :count_again(point.topic))}
          >
            "Count earlier viewings again"
          </button>
        </div>
      }
    </section>
  }
}

view PastViewing(viewing: Viewing, household: Household) {
  set_aside = household.restated
    .filter(point => household.is_set_aside(viewing, point.topic))
    .map(point => lesson_words.point(point.topic).lower_ascii())

  <article class="viewing">
    <div class="thumbnail"><Picture house={viewing.house}/></div>
    <div>
      <p><b>{words.address(viewing.house)}</b>", {words.date(viewing.date)}"</p>
      <p class="muted">"{words.outline(viewing.house)}, asking {pounds(viewing.asking)}"</p>
      <p class="reaction">
        "{lesson_words.reaction(viewing.reaction)}. "
        if not viewing.remark.is_blank() { <q>{viewing.remark}</q> }
      </p>
      if not set_aside.is_empty() {
        <p class="muted set-aside">"Set aside on {words.listed(set_aside)}."</p>
      }
      for note in lesson_words.limits_overstepped(viewing, household) {
        <p class="held"><Icon name={icons.lock}/>{note}</p>
      }
      if desk.is_logged(household.id, viewing) {
        <button class="link" on.click={remove(household, viewing)}>"Remove this viewing"</button>
      }
    </div>
  </article>
}

// The notice stays until it's dismissed, since nothing else can bring the viewing back.
action remove(household: Household, viewing: Viewing) {
  overlap if running

  removal = desk.remove_feedback(household.id, viewing)
  notice =
    "Removed from the file of {desk.short_name(household.id)}: {words.address(viewing.house)}."
  is_undone = await toasts.show_with_button(notice, "Undo", duration: 0s)
  desk.stop_offering_undo(removal)
  if is_undone and not desk.restore_feedback(removal) {
    toasts.show("It wasn't restored, since that viewing has been logged again.", kind: :warning)
  }
}
