// Logs how a viewing went, so that the register can learn from it.
import widgets/dialog
import widgets/toasts
import ../desk
import ../lesson_words
import ../rules/buyers { Reaction, Viewing }
import ../rules/feedback { Feedback, possible_reasons }
import ../rules/house { House, parse_price }
import ../rules/households { Household }
import ../rules/needs { Topic }
import ../rules/work { OffDesk }
import ../words { pounds }

table Answer | label: Str {
  offered    | "Made an offer"
  liked      | "Liked it"
  rejected   | "Turned it down"
}

// It's an edit if the form opened on feedback that was already logged.
data Opened { first: OffDesk, is_edit: Bool }

// The form is kept apart from the diary, since another tab may change that while it's filled in.
var opened: Opened? = none

task close_if_gone {
  run while @opened is some(form) and not desk.has_household(form.first.entry.household)

  @opened = none
}

pub view FeedbackButton(household: Household) {
  <button
    class="link feedback"
    aria-label="Feedback from {desk.short_name(household.id)}"
    on.click={@opened = first_draft(household.id)}
  >
    if desk.feedback_from(household.id) is some(viewing) {
      {lesson_words.reaction(viewing.reaction)}
    } else {
      "Log feedback"
    }
  </button>
}

pub view OpenFeedback() {
  if @opened is some(form) and desk.has_household(form.first.entry.household) {
    <dialog.AlertDialog aria-label="Feedback" on.close={@opened = none}>
      <FeedbackForm start={form} on.done={@opened = none}/>
    </dialog.AlertDialog>
  }
}

fn first_draft(household: Int) -> Opened {
  Opened {
    first: desk.draft_feedback(household),
    is_edit: desk.feedback_from(household) is not none,
  }
}

view FeedbackForm(start: Opened, on.done) {
  live household = desk.prospect(start.first.entry.household).profile.household
  var draft = start.first.entry.viewing
  var answer: Answer = match @draft.reaction {
    :offered(_) => :offered
    :liked => :liked
    :rejected(_) => :rejected
  }

  var asking_text = pounds(@draft.asking)
  var amount = pounds(@draft.price())
  var reasons = possible_reasons(@draft.house).filter(topic => @draft.blames(topic))

  live asking = parse_price(@asking_text)
  live reaction: Reaction? = match @answer {
    :offered => parse_price(@amount).map(price => Reaction.offered(price))
    :liked => Reaction.liked
    :rejected => Reaction.rejected(@reasons)
  }

  fn submit() {
    viewing = Viewing { ..@draft, asking: @asking else return, reaction: @reaction else return }
    save(@household, viewing, start)
    on.done()
  }

  <form on.submit={submit()}>
    <h2>"What did {desk.full_name(start.first.entry.household)} make of it?"</h2>
    <div class="segmented" role="group" aria-label="Reaction">
      for choice in Answer.all {
        <button type="button" aria-pressed={choice == @answer} on.click={@answer = choice}>
          {choice.label}
        </button>
      }
    </div>
    match @answer {
      :offered => <label>"Their offer" <input autocomplete="off" value={edit @amount}/></label>
      :liked => {}
      :rejected => <Reasons house={@draft.house} chosen={edit @reasons}/>
    }
    if @reaction is none {
      <p class="danger" role="alert">"Enter the offer in pounds, such as 445k."</p>
    }
    <label>
      "Asking price at the viewing"
      <input autocomplete="off" aria-invalid={@asking is none} value={edit @asking_text}/>
    </label>
    if @asking is none {
      <p class="danger" role="alert">"Enter the asking price, {words.readable_prices}."</p>
    }
    <label>
      "In their words" <input maxlength="140" autocomplete="off" value={edit @draft.remark}/>
    </label>
    <footer>
      <button type="button" on.click={on.done()}>"Cancel"</button>
      <button class="primary" disabled={@reaction is none or @asking is none}>"Save"</button>
    </footer>
  </form>
}

view Reasons(house: House, edit chosen: List<Topic>) {
  <fieldset>
    <legend>"Why?"</legend>
    <div class="reasons">
      for topic in possible_reasons(house) key topic {
        <label>
          <input
            type="checkbox"
            checked={@chosen.has(topic)}
            on.change={
              if checked { @chosen.push(topic) } else { @chosen.retain(other => other != topic) }
            }
          />
          {words.capitalized(lesson_words.reason(topic))}
        </label>
      }
    </div>
  </fieldset>
}

// Saves the viewing, and says what the register has learned from it.
fn save(household: Household, viewing: Viewing, start: Opened) {
  before = statements(household)
  desk.save_form(
    OffDesk { ..start.first, entry: Feedback { ..start.first.entry, viewing } },
    start.is_edit,
  )
  learned = statements(household).filter(statement => not before.has(statement))
  if learned.is_empty() {
    toasts.show("Saved to their file.", kind: :success)
  } else {
    toasts.show(
      "Learned about {desk.short_name(household.id)}: {learned.join(". ")}.",
      kind: :success,
    )
  }
}

fn statements(household: Household) -> List<Text> {
  prospect = desk.prospect(household.id)
  prospect.learned.map(
    lesson => lesson_words.statement(lesson, prospect.profile.lessons, household.ceiling())
  )
}
