// How the register narrowed to the call list.
import icons { Icon }
import ../desk
import ../explain
import ../rules/search { Prospect, Standing }
import ../words
import ./file { FileLink }

live standings = desk.looking.map(prospect => (prospect, prospect.standing(desk.house, desk.price)))

pub view Summary(on.show_calls) {
  count = desk.calls.size

  <section class="panel summary" aria-label="Summary">
    <header>
      <h2 aria-live="polite">
        "{desk.house_name} suits "
        <b>"{count}"</b>
        " of {desk.looking.size.with_noun("household", "households")}"
      </h2>
      <button class="small wide-only" on.click={on.show_calls()}>
        "Who to ring"<Icon name={icons.arrow_down}/>
      </button>
    </header>
    <div class="street" aria-hidden="true">
      for (prospect, standing) in @standings.sorted_by(pair => Int(pair.1)) key prospect.id {
        <i
          data-standing={standing.name}
          data-tip="{desk.full_name(prospect.id)}. {explain.why_standing(prospect, desk.house, desk.price)}"
        ></i>
      }
    </div>
    <ul class="tally">
      for standing in Standing.all if standing != :not_looking {
        <li>
          <b>
            <i data-standing={standing.name}></i>"{@standings.count(pair => pair.1 == standing)} "
          </b>
          {words.standing(standing).lower_ascii()}
        </li>
      }
    </ul>
  </section>
}

// Who is on or off the call list only because of their viewings.
pub view Difference() {
  found = desk.calls.filter(call => not call.is_in_as_stated(desk.price))
  spared =
    desk.prospects.filter(each => each.is_in_as_stated(desk.price) and not each.is_in(desk.price))

  if not found.is_empty() or not spared.is_empty() {
    <div class="difference">
      if not found.is_empty() {
        <p class="found">
          <Icon name={icons.user_plus}/>
          <b>"At this price, past viewings add "</b>
          <Names group={found}/>
        </p>
      }
      if not spared.is_empty() {
        <p class="spared">
          <Icon name={icons.user_minus}/>
          <b>"At this price, past viewings rule out "</b>
          <Names group={spared}/>
        </p>
      }
    </div>
  }
}

view Names(group: List<Prospect>) {
  for at, prospect in group {
    if at > 0 { ", " }
    <FileLink household={prospect.profile.household} is_short={true}/>
  }
}
