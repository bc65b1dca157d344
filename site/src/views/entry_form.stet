// The form for an entry in the register.
import icons { Icon }
import widgets/dialog
import widgets/toasts
import ../desk
import ../draft { Draft }
import ../rules/buyers { Position }
import ../rules/house { max_price }
import ../rules/upkeep { Problem, contact_problems }
import ../words { pounds }
import ./need_fields { NeedFields }

// The form is kept apart from the lists, since another tab may change those while it's filled in.
var is_open = false

pub view AddBuyerButton() {
  <button class="primary" on.click={@is_open = true}>
    <Icon name={icons.user_plus}/>"Add a buyer"
  </button>
}

pub view OpenEntryForm() {
  if @is_open {
    <dialog.AlertDialog class="entry-form" aria-label="Entry" on.close={@is_open = false}>
      <EntryForm on.done={@is_open = false}/>
    </dialog.AlertDialog>
  }
}

table Field | label: Str | example: Str {
  full_name | "Name"     | ""
  phone     | "Phone"    | ""
  ceiling   | "Ceiling"  | "Such as 450k"
  budget    | "Budget"   | "Optional"
}

fn field_at_fault(problem: Problem) -> Field {
  match problem {
    :blank_name | :gone => :full_name
    :no_digits | :phone_taken(_) => :phone
    :unreadable_ceiling => :ceiling
    :unreadable_budget | :budget_above_ceiling => :budget
  }
}

fn complaint(problem: Problem) -> Text {
  prices = "from £1,000 to {pounds(max_price)}, such as 450k"
  match problem {
    :blank_name => "Enter their name."
    :no_digits => "Enter a phone number, with its digits."
    :phone_taken(id) => "That's already the number of {desk.full_name(id)}."
    :unreadable_ceiling => "Enter a ceiling {prices}."
    :unreadable_budget => "Enter a budget {prices}, or leave it blank."
    :budget_above_ceiling => "The budget can't be above the ceiling."
    :gone => "This entry has been removed in another tab, so it can't be saved."
  }
}

view EntryForm(on.done) {
  var typed = Draft {}
  var complaints = Map<Field, Text>()

  fn submit() {
    problems = save(@typed)
    @complaints = Map.of(problems, problem => (field_at_fault(problem), complaint(problem)))
    first = problems.first() else return on.done()
    Window.focus("entry-{field_at_fault(first).name}")
  }

  <form on.submit={submit()}>
    <h2>"Add a buyer"</h2>
    <div class="details">
      <TextField field={:full_name} text={edit @typed.name} complaints={@complaints}/>
      <TextField field={:phone} text={edit @typed.phone} complaints={@complaints}/>
      <label class="position">
        "Position"
        <select value={edit @typed.position}>
          for position in Position.all { <option value={position.name}>{position.label}</option> }
        </select>
      </label>
      <TextField field={:ceiling} text={edit @typed.ceiling} complaints={@complaints}/>
      <TextField field={:budget} text={edit @typed.budget} complaints={@complaints}/>
    </div>
    <NeedFields typed={edit @typed}/>
    <footer>
      <button type="button" on.click={on.done()}>"Cancel"</button>
      <button class="primary">"Save"</button>
    </footer>
  </form>
}

view TextField(field: Field, edit text: Text, complaints: Map<Field, Text>) {
  <div class="text-field">
    <label>
      {field.label}
      <input
        id="entry-{field.name}"
        type={if field == :phone { "tel" } else { "text" }}
        autocomplete="off"
        placeholder={field.example}
        aria-invalid={complaints.has(field)}
        aria-describedby="entry-{field.name}-problem"
        value={edit @text}
      />
    </label>
    if complaints.get(field) is some(problem) {
      <p class="danger" role="alert" id="entry-{field.name}-problem">{problem}</p>
    }
  </div>
}

// Returns all that's wrong with it, which is nothing if it has been saved.
fn save(typed: Draft) -> List<Problem> {
  entry = typed.entry()
    else return contact_problems(typed.name, typed.phone, desk.households)
      + typed.unreadable_prices()

  problems = desk.add_buyer(entry)
  if problems.is_empty() {
    toasts.show("{entry.name} is on the register.", kind: :success)
  }

  problems
}
