// A refusal is "Not interested" on the phone, and stays with its address.
part of work

pub data Refusal { household: Int, address: Text }
pub Refusal is Json

// Whether they've said no to a house at this one's address, and haven't been asked again since.
pub fn Desk.has_refusal(self, household: Int, house: House) -> Bool {
  (@saturday.refusals.has(household) and house.is_same_as(@house))
    or @earlier_refusals.any(
      refusal => refusal.household == household and house.is_at(refusal.address)
    )
}

// This is "Ask again".
pub fn Desk.clear_refusal(edit self, household: Int) {
  claim identical(self, Desk {
    ..old self,
    saturday: @saturday,
    earlier_refusals: @earlier_refusals,
  })

  claim identical(@saturday.slots, old @saturday.slots)
  claim identical(@saturday.bookings, old @saturday.bookings)
  claim every other: Int {
    every place: House {
      is_asked = other == household and place.is_same_as(@house)
      @has_refusal(other, place) == (old @has_refusal(other, place) and not is_asked)
    }
  }

  @saturday.clear_refusal(household)
  @earlier_refusals.retain(
    refusal => refusal.household != household or not @house.is_at(refusal.address)
  )
}
