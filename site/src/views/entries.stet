// What each member of a household has said, as their file shows it.
import icons { Icon }
import widgets/dialog
import widgets/toasts
import ../desk
import ../explain
import ../rules/buyers { Buyer }
import ../rules/households { Household }
import ../rules/needs { Need }
import ../words { pounds }
import ./entry_form

pub view Entries(household: Household) {
  <section class="entries" tabindex="-1">
    <h3>"What they said"</h3>
    if household.members.size > 1 {
      <p class="muted">
        "A house has to pass both sets of deal breakers, and the lower ceiling. "
        "On each point, their wishes count as one."
      </p>
    }
    for buyer in household.members key buyer.number {
      <Entry buyer={buyer} is_alone={household.members.size == 1}/>
    }
  </section>
}

view Entry(buyer: Buyer, is_alone: Bool) {
  <article class="entry">
    <p><b>{buyer.name}</b>", {buyer.phone}. {buyer.position.label}."</p>
    <dl>
      <dt>"Ceiling"</dt>
      <dd>{pounds(buyer.ceiling)}</dd>
      <dt>"Deal breakers"</dt>
      <dd>{labels(buyer.deal_breakers)}</dd>
      <dt>"Wishes"</dt>
      <dd>{labels(buyer.wishes)}</dd>
    </dl>
    <div class="row">
      <button
        class="small"
        aria-label="Change the entry for {buyer.name}"
        on.click={entry_form.open(:entry(buyer))}
      >
        <Icon name={icons.pencil}/>"Change"
      </button>
      if is_alone {
        <button class="small" on.click={entry_form.open(:partner_of(buyer))}>
          <Icon name={icons.user_plus}/>"Add a partner"
        </button>
      } else {
        <button class="small" aria-label="Remove {buyer.name}" on.click={remove(buyer)}>
          <Icon name={icons.user_minus}/>"Remove"
        </button>
      }
    </div>
  </article>
}

action remove(buyer: Buyer) {
  skip if running

  is_sure = await dialog.confirm(
    "Remove {buyer.name}?",
    detail: "Their entry goes. The household keeps its viewings, its booking and its refusals.",
    accept: "Remove",
    is_destructive: true,
  )

  if not is_sure { return }
  for problem in desk.amend(buyer.household, :remove_partner(buyer.number)) {
    toasts.show(entry_form.complaint(problem), kind: :warning)
  }
}

fn labels(said: [Need]) -> Text {
  if said.is_empty() { "None" } else { said.map(need => explain.label(need)).join("; ") }
}
