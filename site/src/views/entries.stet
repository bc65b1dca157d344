// What each member of a household has said, as their file shows it.
import icons { Icon }
import ../explain
import ../rules/buyers { Buyer }
import ../rules/households { Household }
import ../rules/needs { Need }
import ../words { pounds }
import ./entry_form

pub view Entries(household: Household) {
  <section class="entries">
    <h3>"What they said"</h3>
    if household.members.size > 1 {
      <p class="muted">
        "A house has to pass both sets of deal breakers, and the lower ceiling. "
        "On each point, their wishes count as one."
      </p>
    }
    for buyer in household.members key buyer.number { <Entry buyer={buyer}/> }
  </section>
}

view Entry(buyer: Buyer) {
  <article class="entry">
    <p><b>{buyer.name}</b>", {buyer.phone}. {buyer.position.label}."</p>
    <dl>
      <dt>"Ceiling"</dt>
      <dd>{pounds(buyer.ceiling)}</dd>
      <dt>"Deal breakers"</dt>
      <dd>{labels(buyer.deal_breakers)}</dd>
      <dt>"Wishes"</dt>
      <dd>{labels(buyer.wishes)}</dd>
    </dl>
    <div class="row">
      <button
        class="small"
        aria-label="Change the entry for {buyer.name}"
        on.click={entry_form.open(:entry(buyer))}
      >
        <Icon name={icons.pencil}/>"Change"
      </button>
    </div>
  </article>
}

fn labels(said: [Need]) -> Text {
  if said.is_empty() { "None" } else { said.map(need => explain.label(need)).join("; ") }
}
