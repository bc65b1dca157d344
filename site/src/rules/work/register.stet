// Saves her changes to the register, whose rules are in upkeep.stet.
part of work

// Adds a household of one to the register, or fails and changes nothing.
pub fn Desk.add_buyer(edit self, register: [Buyer], entry: Buyer) {
  claim identical(self, Desk { ..old self, changed: @changed })
  claim if fails { identical(self, old self) }
  claim succeeds == is_acceptable(entry, old @households(register))
  claim every household in old @households(register) { @households(register).has(household) }

  households = @households(register)
  check_entry(entry, households)
  var id = households.size + 1
  while households.any(household => household.id == id) { id += 1 }
  @changed.push(Household { id, members: [Buyer { ..entry, household: id }] })
}

// Changes one household in the register, or fails and changes nothing.
pub fn Desk.amend(edit self, register: [Buyer], id: Int, change: Change) {
  claim identical(self, Desk { ..old self, changed: @changed })
  claim if fails { identical(self, old self) }
  claim every household in old @households(register) {
    household.id == id or @households(register).has(household)
  }

  claim if change is :set_looking(is_looking) {
    every household in @households(register) {
      household.id != id or household.is_looking == is_looking
    }
  }

  claim every before in old @households(register) {
    any after in @households(register) { after.id == before.id and keeps_viewings(before, after) }
  }

  households = @households(register)
  household = with_id(households, id) else fail InvalidChange { problems: [:gone] }
  latest = amended(household, change, households.filter(other => other.id != id))
  spec saved = latest
  if @changed.find_where(each => each.id == id) is some(at) {
    @changed[at] = latest
  } else {
    @changed.push(latest)
  }

  prove with_id(@changed, id) == some(saved)
  prove every other: Int {
    other == id or with_id(@changed, other) == with_id(old @changed, other)
  }
}
