// How the register narrowed to the call list.
import icons { Icon }
import ../desk
import ../explain
import ../rules/search { Standing }
import ../words

live standings = desk.looking.map(prospect => (prospect, prospect.standing(desk.house, desk.price)))

pub view Summary(on.show_calls) {
  count = desk.calls.size

  <section class="panel summary" aria-label="Summary">
    <header>
      <h2 aria-live="polite">
        "{desk.house_name} suits "
        <b>"{count}"</b>
        " of {desk.looking.size.with_noun("household", "households")}"
      </h2>
      <button class="small wide-only" on.click={on.show_calls()}>
        "Who to ring"<Icon name={icons.arrow_down}/>
      </button>
    </header>
    <div class="street" aria-hidden="true">
      for (prospect, standing) in @standings.sorted_by(pair => Int(pair.1)) key prospect.id {
        <i
          data-standing={standing.name}
          data-tip="{desk.full_name(prospect.id)}. {explain.why_standing(prospect, desk.house, desk.price)}"
        ></i>
      }
    </div>
    <ul class="tally">
      for standing in Standing.all if standing != :not_looking {
        <li>
          <b>
            <i data-standing={standing.name}></i>"{@standings.count(pair => pair.1 == standing)} "
          </b>
          {words.standing(standing).lower_ascii()}
        </li>
      }
    </ul>
  </section>
}
