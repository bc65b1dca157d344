// The form for an entry in the register.
import widgets/dialog
import widgets/toasts
import ../desk
import ../entry_draft { EntryDraft }
import ../rules/buyers { Buyer, Position }
import ../rules/upkeep { Problem, contact_problems }
import ../words { pounds }
import ./need_fields { NeedFields }

pub type Subject = new_buyer | entry(Buyer) | partner_of(Buyer)

// The form is kept apart from the lists, since another tab may change those while it's filled in.
var opened: Subject? = none

pub fn open(subject: Subject) { @opened = subject }

pub view OpenEntryForm() {
  if @opened is some(subject) {
    <dialog.AlertDialog class="entry-form" aria-label="Entry" on.close={@opened = none}>
      <EntryForm subject={subject} on.done={@opened = none}/>
    </dialog.AlertDialog>
  }
}

table Field | label: Str | example: Str {
  full_name | "Name"     | ""
  phone     | "Phone"    | ""
  position  | "Position" | ""
  ceiling   | "Ceiling"  | "Such as 450k"
  budget    | "Budget"   | "Optional"
}

fn field_at_fault(problem: Problem) -> Field {
  match problem {
    :blank_name | :has_partner | :is_alone | :gone => :full_name
    :no_digits | :phone_taken(_) => :phone
    :no_position => :position
    :unreadable_ceiling => :ceiling
    :unreadable_budget | :budget_above_ceiling => :budget
  }
}

pub fn complaint(problem: Problem) -> Text {
  match problem {
    :blank_name => "Enter their name."
    :no_digits => "Enter a phone number, with its digits."
    :phone_taken(id) => "That's already the number of {desk.full_name(id)}."
    :no_position => "Choose their position."
    :unreadable_ceiling => "Enter a ceiling {words.readable_prices}."
    :unreadable_budget => "Enter a budget {words.readable_prices}, or leave it blank."
    :budget_above_ceiling => "The budget can't be above the ceiling."
    :has_partner => "They've been given a partner in another tab, so this one can't be added."
    :is_alone => "Their partner has been removed in another tab, so this entry has to stay."
    :gone => "This entry has been removed in another tab."
  }
}

view EntryForm(subject: Subject, on.done) {
  var typed = match subject {
    :new_buyer => EntryDraft {}
    :entry(buyer) => EntryDraft.of(buyer)
    :partner_of(buyer) => EntryDraft { position: buyer.position, ceiling: pounds(buyer.ceiling) }
  }

  var complaints = Map<Field, Text>()

  fn submit() {
    problems = save(subject, @typed)
    @complaints = Map.of(problems, problem => (field_at_fault(problem), complaint(problem)))
    first = problems.first() else return on.done()
    Window.focus("entry-{field_at_fault(first).name}")
  }

  <form on.submit={submit()}>
    <h2>
      match subject {
        :new_buyer => "Add a buyer"
        :entry(buyer) => "Change the entry for {buyer.name}"
        :partner_of(buyer) => "Add a partner for {buyer.name}"
      }
    </h2>
    <div class="details">
      <TextField field={:full_name} text={edit @typed.name} complaints={@complaints}/>
      <TextField field={:phone} text={edit @typed.phone} complaints={@complaints}/>
      <div class="position">
        <label>
          {Field.position.label}
          <select
            id="entry-position"
            aria-invalid={@complaints.has(:position)}
            aria-describedby="entry-position-problem"
            value={edit @typed.position}
          >
            if subject is :new_buyer { <option value=""></option> }
            for position in Position.all { <option value={position.name}>{position.label}</option> }
          </select>
        </label>
        <Complaint field={:position} complaints={@complaints}/>
      </div>
      <TextField field={:ceiling} text={edit @typed.ceiling} complaints={@complaints}/>
      <TextField field={:budget} text={edit @typed.budget} complaints={@complaints}/>
    </div>
    <NeedFields typed={edit @typed}/>
    <footer>
      <button type="button" on.click={on.done()}>"Cancel"</button>
      <button class="primary">"Save"</button>
    </footer>
  </form>
}

view TextField(field: Field, edit text: Text, complaints: Map<Field, Text>) {
  <div>
    <label>
      {field.label}
      <input
        id="entry-{field.name}"
        type={if field == :phone { "tel" } else { "text" }}
        autocomplete="off"
        placeholder={field.example}
        aria-invalid={complaints.has(field)}
        aria-describedby="entry-{field.name}-problem"
        value={edit @text}
      />
    </label>
    <Complaint field={field} complaints={complaints}/>
  </div>
}

view Complaint(field: Field, complaints: Map<Field, Text>) {
  if complaints.get(field) is some(problem) {
    <p class="danger" role="alert" id="entry-{field.name}-problem">{problem}</p>
  }
}

// Returns all that's wrong with it, which is nothing if it has been saved.
fn save(subject: Subject, typed: EntryDraft) -> List<Problem> {
  entry = typed.entry() else {
    others = desk.households.filter(other => not is_in(other.id, subject))
    return contact_problems(typed.name, typed.phone, others) + typed.problems()
  }

  problems = match subject {
    :new_buyer => desk.add_buyer(entry)
    :entry(buyer) => desk.amend(buyer.household, :change_entry(buyer, entry, desk.today()))
    :partner_of(buyer) => desk.amend(buyer.household, :add_partner(entry))
  }

  // Any other change shows in the file behind the form.
  if subject is :new_buyer and problems.is_empty() {
    toasts.show("{entry.name} is on the register.", kind: :success)
  }

  problems
}

fn is_in(household: Int, subject: Subject) -> Bool {
  match subject {
    :new_buyer => false
    :entry(buyer) | :partner_of(buyer) => buyer.household == household
  }
}
