// What the viewings have taught the register, with the evidence and a switch for each lesson.
import widgets/toasts
import ../desk
import ../lesson_words
import ../rules/buyers { Viewing }
import ../rules/lessons { Lesson }
import ../rules/matching { Profile, Switch, switch_for }
import ../rules/search { Prospect }
import ../words
import ./file { FileLink }

pub view AllInferences() {
  <div class="summary">
    <p class="muted">
      "An offer loosens the wishes that it ignored. Two rejections for one reason tighten a wish, or reveal one."
    </p>
    <button class="small" disabled={desk.switched_off.is_empty()} on.click={desk.switch_all_on()}>
      "Switch all back on"
    </button>
  </div>
  <ul class="households">
    for prospect in desk.looking if not prospect.learned.is_empty() {
      <li class="panel household">
        <header>
          <h3><FileLink household={prospect.profile.household}/></h3>
          if prospect.is_in(desk.price) { <span class="badge success">"On the call list"</span> }
        </header>
        <Inferences prospect={prospect}/>
      </li>
    }
  </ul>
}

pub view Inferences(prospect: Prospect, on.switch_off: Switch) {
  if not prospect.learned.is_empty() {
    <ul class="lessons">
      for lesson in prospect.learned key switch_for(prospect.id, lesson) {
        <Inference profile={prospect.profile} lesson={lesson} on.switch_off={on.switch_off(value)}/>
      }
    </ul>
  }
}

view Inference(profile: Profile, lesson: Lesson, on.switch_off: Switch) {
  household = profile.household
  switch = switch_for(household.id, lesson)
  is_on = not desk.switched_off.has(switch)
  statement = lesson_words.statement(lesson, profile.lessons, household.ceiling())

  <li class="lesson" class.off={not is_on}>
    <label>
      <input
        type="checkbox"
        role="switch"
        aria-label="{desk.short_name(household.id)}: {statement}"
        checked={is_on}
        on.change={
          desk.set_switch(switch, checked)
          if not checked { on.switch_off(switch) }
        }
      />
      <span class="statement">{statement}</span>
      <small>
        if is_on { {lesson_words.shift_label(lesson.shift)} } else { "Switched off" }
      </small>
    </label>
    <ul class="evidence">
      for at, viewing in lesson.evidence key at { <Citation viewing={viewing}/> }
    </ul>
  </li>
}

view Citation(viewing: Viewing) {
  <li class="citation">
    <b>{words.address(viewing.house)}</b>
    ", {words.date(viewing.date)}. {lesson_words.reaction(viewing.reaction)}. "
    if not viewing.remark.is_blank() { <q>{viewing.remark}</q> }
  </li>
}

// A card leaves the call list along with its switch, so this offers a way back.
pub action offer_undo(switch: Switch) {
  overlap if running

  prospect = desk.prospect(switch.household)
  if prospect.is_in(desk.price) { return }
  notice = "That takes {desk.full_name(prospect.id)} off the call list."
  if await toasts.show_with_button(notice, "Undo") { desk.set_switch(switch, true) }
}
