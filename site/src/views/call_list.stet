// Who to ring, best first.
import icons { Icon }
import ../desk
import ../rules/households { Household }
import ../rules/search { Prospect }
import ../words
import ./call_outcome { CallOutcome }
import ./checks { Checks, MarksKey }
import ./difference { Difference }
import ./file { FileLink }
import ./inferences { Inferences }

pub view CallList() {
  <Difference/>
  if desk.calls.is_empty() {
    <p class="empty">"Nobody on the register suits this house at this price."</p>
  } else {
    <p class="muted order">
      "Everyone here is within their deal breakers and ceiling, and gives up one wish at most. "
      "The best fit comes first, then whoever is readiest to buy."
    </p>
    <MarksKey/>
    <ol class="calls">
      for at, call in desk.calls { <Call call={call} rank={at + 1}/> }
    </ol>
  }
}

view Call(call: Prospect, rank: Int) {
  household = call.profile.household

  <li class="panel call">
    <header>
      <span class="rank" aria-hidden="true">"{rank}"</span>
      <div class="who">
        <h3><FileLink household={household}/></h3>
        <Contact household={household}/>
      </div>
      if call.limit is some(limit) {
        <p class="limit"><small>"Stays in up to "</small><b>{words.pounds(limit)}</b></p>
      }
    </header>
    <Checks profile={call.profile}/>
    <Inferences prospect={call} on.switch_off={inferences.offer_undo(value)}/>
    <CallOutcome prospect={call}/>
  </li>
}

pub view Contact(household: Household) {
  position = household.position()

  <p class="contact">
    <span class="phone"><Icon name={icons.phone}/>{household.members[0].phone}</span>
    <span class="badge position" class.warning={position.must_sell}>
      if position.must_sell { <Icon name={icons.link}/> }
      {position.label}
    </span>
  </p>
}
