// The foot of a call's card, which says what came of ringing that household.
import icons { Icon }
import ../desk
import ../lesson_words
import ../rules/search { Prospect }
import ../words

pub view CallOutcome(prospect: Prospect) {
  name = desk.short_name(prospect.id)
  feedback = desk.feedback_from(prospect.id)

  <div class="outcome" tabindex="-1">
    if prospect.profile.last_viewing_on_file is some(last) and feedback is none {
      <p class="seen">
        "Saw it on {words.date(last.date)}. {lesson_words.reaction(last.reaction)}."
      </p>
    }
    // Correcting an address can bring a booking to one that they had said no to.
    if desk.saturday.is_booked(prospect.id) and desk.has_refusal(prospect.id) {
      <p class="seen">"Said no to this address before."</p>
    }
    if feedback is some(viewing) {
      <span class="state">
        <Icon name={icons.door_open}/>"Viewed. {lesson_words.reaction(viewing.reaction)}."
      </span>
    }
    if desk.saturday.slot_of(prospect.id) is some(slot) {
      if feedback is none {
        <span class="state confirmed">
          <Icon name={icons.calendar_check}/>"Booked for {words.slot_time(slot)}"
        </span>
      }
      <button
        class="ghost small"
        aria-label="Cancel the booking for {name}"
        on.click={desk.cancel_booking(prospect.id)}
      >
        if feedback is none { "Cancel" } else { "Cancel the booking" }
      </button>
    } else if desk.has_refusal(prospect.id) {
      <span class="state muted"><Icon name={icons.phone_off}/>"Not interested"</span>
      <button
        class="ghost small"
        aria-label="Ask {name} again"
        on.click={desk.clear_refusal(prospect.id)}
      >
        "Ask again"
      </button>
    } else {
      if desk.saturday.first_free() is some(slot) {
        <button class="small" aria-label="Book {name}" on.click={desk.book(prospect.id)}>
          <Icon name={icons.calendar_plus}/>"Book {words.slot_time(slot)}"
        </button>
      } else {
        <span class="state muted">"Saturday is full"</span>
      }
      <button
        class="ghost small"
        aria-label="Not interested: {name}"
        on.click={desk.record_refusal(prospect.id)}
      >
        "Not interested"
      </button>
    }
  </div>
}
