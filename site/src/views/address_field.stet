// The house's address, and the question of what a change to it means.
import widgets/dialog
import ../desk
import ../rules/house { House }
import ../words

// An address that's kept off the desk until she has said what she means by it.
data HeldAddress { listing: Int, address: Text, is_finished: Bool = false }

pub view AddressField() {
  var last_held: HeldAddress? = none
  var is_midway = false  // She's typing an address, and it has been taking effect as she does.

  // It lapses if another tab takes on another house.
  live held = if @last_held?.listing == desk.listing { @last_held } else { none }

  // Once one key has been held back, so is the rest of what she types.
  fn try_address(address: Str) {
    @is_midway = @held is none and desk.try_readdress(address, @is_midway)
    if not @is_midway { @last_held = HeldAddress { listing: desk.listing, address } }
  }

  fn finish() {
    @is_midway = false
    typed = copy (@held else return)
    if desk.house.is_at(typed.address) {
      desk.correct_address(typed.listing, typed.address)
      @last_held = none
    } else {
      @last_held = HeldAddress { ..typed, is_finished: true }
    }
  }

  <label>
    "Address"
    <input
      maxlength="60"
      autocomplete="off"
      value={@held?.address else desk.house.address}
      on.input={try_address(value)}
      on.keydown.enter.prevent={finish()}
      on.blur={finish()}
    />
  </label>
  if @held is some(held) and held.is_finished {
    <Question held={held} on.done={@last_held = none}/>
  }
}

view Question(held: HeldAddress, on.done) {
  (carried, removed) = (desk.carried_count(), desk.removed_count())

  <dialog.AlertDialog class="question" aria-label="Change of address" on.close={on.done()}>
    <h2>"A correction, or another house?"</h2>
    <p>
      "You changed "
      <Address house={desk.house}/>
      " to "
      <Address house={House { ..desk.house, address: held.address }}/> "."
    </p>
    <p>
      <b>"A correction"</b>
      if carried > 0 {
        " moves {carried.with_noun("viewing", "viewings")} that you logged, and"
      }
      " carries this house's bookings and refusals to the new address."
      if removed > 0 {
        " It also moves {removed.with_noun("removed viewing", "removed viewings")}, if you undo that."
      }
    </p>
    <p>
      <b>"Another house"</b>" keeps the details and price, and clears Saturday. "
      if desk.house.has_address() {
        "Feedback and refusals stay with the old address."
      } else {
        "Feedback stays in the files, but any refusals are lost, since they have no address."
      }
    </p>
    <footer>
      <button on.click={on.done()}>"Cancel"</button>
      <button
        on.click={
          desk.readdress(held.listing, held.address)
          on.done()
        }
      >
        "Another house"
      </button>
      <button
        class="primary"
        on.click={
          desk.correct_address(held.listing, held.address)
          on.done()
        }
      >
        "A correction"
      </button>
    </footer>
  </dialog.AlertDialog>
}

view Address(house: House) {
  if house.has_address() { <q>{words.address(house)}</q> } else { "a blank address" }
}
