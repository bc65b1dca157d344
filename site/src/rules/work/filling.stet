// Books Saturday, by hand or from the call list.
part of work

pub fn Desk.book(edit self, household: Int) {
  claim identical(self, Desk { ..old self, saturday: @saturday })
  claim if @saturday.is_booked(household) and not old @saturday.is_booked(household) {
    @saturday.asking_for(household) == some(@price)
  }

  // No feedback that was logged for an earlier booking is taken for the new one's.
  claim every entry in @logged {
    is_new = @saturday.is_booked(household) and not old @saturday.is_booked(household)
    if is_new and entry.visit().booking <= old @saturday.booking_number(household) {
      not @is_from_latest_booking(entry, household)
    }
  }

  @saturday.book(household, @price)
}

// A booking outlives a change to the house or its price, since the buyers have been told to come.
// It's flagged if the house no longer suits them, unless they've already come to it.
pub fn Desk.has_lapsed(self, booked: Prospect, price: Price) -> Bool {
  not booked.is_in(price) and not @came_to_latest_booking(booked.id)
}

// Whether they have yet to be booked, say no or see the house.
pub fn Desk.can_invite(self, prospect: Prospect) -> Bool {
  @saturday.can_invite(prospect.id)
    and not @has_refusal(prospect.id, @house)
    and not @came_in_this_listing(prospect.id)
    and prospect.profile.last_viewing_on_file is none
}

// How many more households she could book at this price, if there were room.
pub spec fn Desk.invitable_count(self, prospects: [Prospect], price: Price) -> Int {
  prospects.filter(prospect => @can_invite(prospect)).count(prospect => prospect.is_in(price))
}

// Saturday as it would be if she filled it from the call list at this price.
pub fn Desk.filled(self, prospects: [Prospect], price: Price) -> Saturday {
  claim every at, holder in @saturday.slots { holder is none or result.slots[at] == holder }
  claim every id: Int {
    if result.is_booked(id) and not @saturday.is_booked(id) {
      any prospect in prospects {
        prospect.id == id and prospect.is_in(price) and @can_invite(prospect)
      }
    }
  }

  claim every id: Int {
    if result.is_booked(id) {
      result.asking_for(id)
        == if @saturday.is_booked(id) { @saturday.asking_for(id) } else { some(price) }
    }
  }

  claim if prospects.all_distinct(prospect => prospect.id) {
    result.free_count() == max(@saturday.free_count() - @invitable_count(prospects, price), 0)
  }

  calls = call_list(prospects, @house, price)
  invited = calls.filter(call => @can_invite(call)).map(call => call.id)

  // Sorting the calls doesn't change how many can be invited, or repeat a household.
  prove invited.size
    == prospects.filter(prospect => prospect.is_in(price)).count(call => @can_invite(call))
  prove invited.count(id => @saturday.can_invite(id)) == invited.size
  prove if prospects.all_distinct(prospect => prospect.id) { calls.all_distinct(call => call.id) }
  prove if prospects.all_distinct(prospect => prospect.id) { invited.all_distinct(id => id) }

  // Each invitation goes back to a call, and so to a prospect who is in at this price.
  prove every call in calls { prospects.has(call) and call.is_in(price) }
  prove every id in invited {
    any call in calls { call.id == id and @can_invite(call) }
  }

  var day = copy @saturday
  day.fill(invited, price)
  day
}

pub fn Desk.fill(edit self, register: [Buyer]) {
  claim identical(self, Desk { ..old self, saturday: old @filled(@prospects(register), @price) })

  @saturday = @filled(@prospects(register), @price)
}

// The highest price at which filling leaves no slot free and no booking lapsed, if any price does.
pub fn Desk.most_that_fills(self, prospects: [Prospect]) -> Price? {
  claim every price: Price {
    has_enough = @invitable_count(prospects, price) >= @saturday.free_count()
    (result is some(most) and price <= most)
      == (has_enough and every prospect in prospects {
        not (@saturday.is_booked(prospect.id) and @has_lapsed(prospect, price))
      })
  }

  free = @saturday.free_count()
  waiting = prospects.filter(prospect => @can_invite(prospect))
  var most: Price = if free == 0 { max_price } else { try highest_price_for(free, waiting) }
  for prospect in prospects {
    if @saturday.is_booked(prospect.id) and not @came_to_latest_booking(prospect.id) {
      most = min(most, try prospect.limit)
    }
  }

  most
}
