// Saturday's viewings.
import browser
import icons { Icon }
import widgets/menus
import widgets/toasts
import ../desk
import ../explain
import ../rules/saturday { Slot, slot_count }
import ../rules/search { Prospect }
import ../words
import ./feedback_form { FeedbackButton }
import ./file { FileLink }

pub view Diary() {
  booked = desk.saturday.booked_count()

  <section class="panel diary" aria-label="Saturday">
    <header>
      <h2>"Saturday"</h2>
      <p class="muted booked">"{booked} of {slot_count} booked"</p>
    </header>
    <ol class="slots" tabindex="-1">
      for slot in 0..slot_count {
        <li class="slot">
          if desk.saturday.slots[slot] is some(household) {
            <Booking key={household} slot={slot} prospect={desk.prospect(household)}/>
          } else {
            <p class="free"><b>{words.slot_time(slot)}</b>" Free"</p>
          }
        </li>
      }
    </ol>
    <footer>
      <button class="primary" disabled={not desk.can_fill} on.click={desk.fill_saturday()}>
        "Fill from the call list"
      </button>
      <button
        class="icon"
        aria-label="Copy the diary"
        data-tip="Copy the diary"
        disabled={booked == 0}
        on.click={copy_diary()}
      >
        <Icon name={icons.clipboard_copy}/>
      </button>
    </footer>
  </section>
}

view Booking(slot: Slot, prospect: Prospect) {
  household = prospect.profile.household
  name = desk.short_name(household.id)
  has_lapsed = desk.has_lapsed(prospect)

  <div class="booking" class.lapsed={has_lapsed}>
    // The browser's own menu would take each arrow key as a choice.
    <menus.Select id="time-{prospect.id}" class="time" aria-label="Time for {name}">
      view label() { {words.slot_time(slot)} }
      for other in 0..slot_count {
        <menus.Option selected={other == slot} on.click={move_booking(prospect.id, other)}>
          {words.slot_time(other)}
          if desk.saturday.slots[other] is some(holder) {
            " " <span class="muted holder">{desk.short_name(holder)}</span>
          }
        </menus.Option>
      }
    </menus.Select>
    <div class="visitor">
      <b><FileLink household={household} is_short={true}/></b>
      if household.position().must_sell { <small class="chain">"Must sell first"</small> }
      <FeedbackButton household={household}/>
    </div>
    <button
      class="ghost icon small"
      aria-label="Cancel {name}"
      on.click={desk.cancel_booking(prospect.id)}
    >
      <Icon name={icons.x}/>
    </button>
    if has_lapsed {
      <p class="lapse">
        if household.is_looking { "No longer suits. " }
        {explain.verdict(prospect.profile, desk.house, desk.price)}
      </p>
    }
  </div>
}

// The booking is drawn afresh in its new slot, so the focus has to follow it.
fn move_booking(household: Int, to: Slot) {
  desk.move_booking(household, to)
  Window.focus("time-{household}")
}

action copy_diary() {
  skip if running

  if await Clipboard.write(diary_text()) {
    toasts.show("The diary is copied.", kind: :success)
  } else {
    toasts.show("This browser wouldn't copy it.", kind: :error)
  }
}

fn diary_text() -> Text {
  var lines = List<Text>()
  lines.push("Saturday: {desk.house_name}, {words.pounds(desk.price)}")
  for slot in 0..slot_count {
    household = desk.prospect(desk.saturday.slots[slot] else continue).profile.household
    contact = "{words.full_name(household)}, {household.members[0].phone}"
    lines.push("{words.slot_time(slot)} {contact} ({household.position().label})")
  }

  lines.join("\n")
}
