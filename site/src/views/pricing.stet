// The asking price, over a ladder of bars that each end where one household drops away.
import ../desk
import ../explain
import ../rules/house { Price, max_price, parse_price }
import ../rules/ladder { Axis, Rung, next_to_drop, next_to_join, rungs }
import ../words { pounds }
import ./file { FileLink }

live bars = rungs(desk.prospects)

live axis =
  Axis.around(@bars.flat_map(rung => [rung.limit, rung.prospect.stated_limit else rung.limit]))

pub view Pricing() {
  <section class="panel pricing" aria-label="Price">
    <header>
      <PriceField/>
      <ul class="key">
        <li class="caption">"Each bar ends where that household drops away."</li>
        <li><i class="stated"></i>"On what they said"</li>
        <li><i class="gained"></i>"Added by offers"</li>
        <li><i class="lost"></i>"Lost to rejections"</li>
      </ul>
    </header>
    <div class="ladder">
      <Slider/>
      <ol class="rungs">
        for rung in @bars { <Bar rung={rung}/> }
      </ol>
      if @bars.is_empty() {
        <p class="muted">"No price would make this house suit anyone."</p>
      }
      <div class="scale" aria-hidden="true">
        for tick in @axis.ticks() {
          <span style.left="{@axis.percent(tick)}%">"{tick / 1000}k"</span>
        }
        <i class="asking-line" style.left="{@axis.percent(desk.price)}%"></i>
      </div>
    </div>
    <Thresholds/>
  </section>
}

// Text that can't be read leaves the price where it was before the typing began, and not at one
// that was passed on the way.
data Typed { text: Text, before: Price }

fn Typed.price(self) -> Price { parse_price(@text) else @before }

// A price takes effect as it's typed. If it waited for the field to lose the focus, the lists would
// move just as something in them was being clicked.
view PriceField() {
  // What's being typed, or was left there unreadable, stands in for the formatted price.
  var typed: Typed? = none
  var is_invalid = false

  task follow_the_slider {
    restart on desk.price

    if @typed?.price() != desk.price { (@typed, @is_invalid) = (none, false) }
  }

  fn try_price(text: Str) {
    latest = Typed { text, before: @typed?.before else desk.price }
    (@typed, @is_invalid) = (latest, false)
    desk.set_price(latest.price())
  }

  fn finish() {
    @is_invalid = @typed is some(typed) and parse_price(typed.text) is none
    if not @is_invalid { @typed = none }
  }

  <label class="asking">
    "Asking price"
    <input
      autocomplete="off"
      aria-invalid={@is_invalid}
      value={@typed?.text else pounds(desk.price)}
      on.input={try_price(value)}
      on.keydown.enter={finish()}
      on.blur={finish()}
    />
  </label>
  if @is_invalid {
    <p class="danger problem" role="alert">
      "Enter a price {words.readable_prices}. It's still {pounds(desk.price)}."
    </p>
  }
}

view Slider() {
  <input
    type="range"
    aria-label="Price slider"
    aria-valuetext="{pounds(desk.price)}, {desk.calls.size} to call"
    min={@axis.low}
    max={@axis.high}
    step="1000"
    value={desk.price}
    on.input={desk.set_price(value)}
  />
}

view Bar(rung: Rung) {
  household = rung.prospect.profile.household
  end = @axis.percent(rung.limit)
  stated_end = @axis.percent(rung.prospect.stated_limit else 0)

  <li
    class="rung"
    class.out={not rung.prospect.is_in(desk.price)}
    data-tip={reason_for_dropping(rung)}
  >
    <span class="name" class.whole={desk.short_name(rung.id) != words.surname(household)}>
      <FileLink household={household} is_short={true}/>
    </span>
    <span class="track">
      <i class="stated" style.width="{min(end, stated_end)}%"></i>
      if end > stated_end { <i class="gained" style.width="{end - stated_end}%"></i> }
      if end < stated_end { <i class="lost" style.width="{stated_end - end}%"></i> }
    </span>
    <span class="amount">{pounds(rung.limit)}</span>
  </li>
}

fn reason_for_dropping(rung: Rung) -> Text {
  next = Price.of(rung.limit + 1) else return ""
  "At {pounds(next)}: {explain.verdict(rung.prospect.profile, desk.house, next)}"
}

view Thresholds() {
  dropping = next_to_drop(@bars, desk.price)
  joining = next_to_join(@bars, desk.price)

  <div class="thresholds">
    if joining.first() is some(rung) {
      <Threshold price={rung.limit}>
        "Come down to " <b>{pounds(rung.limit)}</b> " to add {names(joining)}"
      </Threshold>
    }
    if dropping.first() is some(rung) {
      <Threshold price={rung.limit}>
        "Go above " <b>{pounds(rung.limit)}</b> " and lose {names(dropping)}"
      </Threshold>
    }
    // Once all six have come, any price would do.
    if desk.most_that_fills is some(price) and price < max_price {
      <Threshold price={price}>
        "The most that can fill Saturday is " <b>{pounds(price)}</b>
      </Threshold>
    }
  </div>
}

view Threshold(price: Price, children: view()) {
  <button class="plain threshold" data-tip="Ask {pounds(price)}" on.click={desk.set_price(price)}>
    children()
  </button>
}

fn names(group: [Rung]) -> Text { group.map(rung => desk.short_name(rung.id)).join(", ") }
