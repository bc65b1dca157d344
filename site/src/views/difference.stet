// Who is on or off the call list only because of their viewings.
import icons { Icon }
import ../desk
import ../rules/search { Prospect }
import ./file { FileLink }

pub view Difference() {
  found = desk.calls.filter(call => not call.is_in_as_stated(desk.price))
  spared =
    desk.prospects.filter(each => each.is_in_as_stated(desk.price) and not each.is_in(desk.price))

  if not found.is_empty() or not spared.is_empty() {
    <div class="difference">
      if not found.is_empty() {
        <p class="found">
          <Icon name={icons.user_plus}/>
          <b>"At this price, past viewings add "</b>
          <Names group={found}/>
        </p>
      }
      if not spared.is_empty() {
        <p class="spared">
          <Icon name={icons.user_minus}/>
          <b>"At this price, past viewings rule out "</b>
          <Names group={spared}/>
        </p>
      }
    </div>
  }
}

view Names(group: List<Prospect>) {
  for at, prospect in group {
    if at > 0 { ", " }
    <FileLink household={prospect.profile.household} is_short={true}/>
  }
}
