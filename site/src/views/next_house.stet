// Starts on another house, either one of the town's new listings or one to fill in.
import icons { Icon }
import widgets/dialog
import ../desk
import ../town/homes { Listing }
import ../words
import ./picture { Picture }

// The switches, the feedback and an address's refusals are kept, and a listing that she hasn't
// changed can be chosen again.
fn work_to_lose() -> List<Text> {
  var lost = List<Text>()
  (booked, refusals) = (desk.saturday.booked_count(), desk.saturday.refusals.size)
  if booked > 0 { lost.push("the {booked.with_noun("booking", "bookings")}") }
  if refusals > 0 and not desk.house.has_address() {
    lost.push("the {refusals.with_noun("refusal", "refusals")}")
  }

  current = Listing { house: desk.house, price: desk.price }
  if current != homes.blank_listing and not homes.new_listings.has(current) {
    lost.push("the details and price")
  }

  lost
}

pub view NextHouse() {
  var is_choosing = false

  fn choose(listing: Listing) {
    desk.start_on(listing)
    @is_choosing = false
  }

  <button on.click={@is_choosing = true}>
    <Icon name={icons.house_plus}/>"Take on another house"
  </button>
  if @is_choosing {
    <dialog.Dialog
      class="chooser"
      aria-label="Take on another house"
      on.close={@is_choosing = false}
    >
      <h2>"Just in this week"</h2>
      lost = work_to_lose()
      if not lost.is_empty() {
        <p class="alert warning">
          "Choosing one clears {words.listed(lost)} for {desk.house_name}."
        </p>
      }
      <div class="listings">
        for listing in homes.new_listings key listing.house.address {
          <button
            class="plain listing"
            aria-label={listing.house.address}
            on.click={choose(listing)}
          >
            <Picture house={listing.house}/>
            <b>{listing.house.address}</b>
            <small>"{words.outline(listing.house)}, {words.pounds(listing.price)}"</small>
          </button>
        }
        <button class="plain listing blank" on.click={choose(homes.blank_listing)}>
          <Icon name={icons.pencil}/>
          <b>"Enter one yourself"</b>
        </button>
      </div>
      <footer><button on.click={@is_choosing = false}>"Cancel"</button></footer>
    </dialog.Dialog>
  }
}
