// What turning a house down does to the calls about it, and about others.
part of promises

// Their latest viewing of the house takes them off the list exactly when they turned it down,
// unless that was for its price alone and the price has since been cut by £10,000. It does nothing
// else.
pub proof fn the_latest_viewing_decides(desk: Desk, register: [Buyer], file: Household) {
  require desk.files(register).has(file)

  spec latest = file.last_viewing_of(desk.house, logged_for(file.id, desk.recent()))
  spec is_put_off = latest is some(last)
    and last.reaction is :rejected(reasons)
    and not (reasons.has(:price)
      and reasons.all(reason => reason == :price)
      and desk.price <= last.asking - 10_000)
  claim desk.calls(register).any(call => call.id == file.id)
    == (Profile(file, desk.switched_off).suits(desk.house, desk.price) and not is_put_off)

  the_desk_lists_everyone_suited(desk, register)
  a_viewing_only_rules_out(Profile(file, desk.switched_off), latest, desk.house, desk.price)
  if latest is some(last) { only_a_cut_ends_a_rejection(last, desk.price) }
  prove is_put_off == (latest is some(last) and last.rules_out(desk.price))
}

// Nobody who has just said no is rung about the same house for the same money, or more.
pub proof fn no_means_no(desk: Desk, register: [Buyer], file: Household, no: Viewing) {
  require desk.files(register).has(file) and file.viewings().has(no)
  require no.reaction is :rejected(_)
    and no.house.is_same_as(desk.house)
    and desk.price >= no.asking
  require desk.house.has_address() or is_logged_for(file.id, no, desk.recent())
  require every other in file.viewings() {
    other == no or other.date < no.date or not other.house.is_same_as(desk.house)
  }

  claim every call in desk.calls(register) { call.id != file.id }

  the_latest_viewing_decides(desk, register, file)
  prove desk.house.has_address() or logged_for(file.id, desk.recent()).has(no)
}

// Whether they'd be giving up this wish, going by their offers and no other viewing.
spec fn is_given_up(
  wish: Need,
  file: Household,
  off: [Switch],
  house: House,
  price: Price,
) -> Bool {
  is_on = not off.has(Switch { household: file.id, need: wish, shift: :loosened })
  is_excused = any offer in file.counted_on(wish.topic()) {
    is_concession(offer, wish, file.deal_breakers()) and is_no_worse(house, price, offer, wish)
  }

  not wish.is_met(house, price) and not (is_on and is_excused)
}

// If they've turned down only one house, any other goes by their entries and their offers alone. A
// house with no address is another one, unless they've turned it down since it was taken on.
pub proof fn one_house_costs_no_other_call(desk: Desk, register: [Buyer], file: Household) {
  spec (off, house, price) = (desk.switched_off, desk.house, desk.price)

  require desk.files(register).has(file) and rejects_one_house_at_most(file.viewings())
  require every viewing in file.viewings() {
    if viewing.reaction is :rejected(_) and viewing.house.is_same_as(house) {
      not house.has_address() and not is_logged_for(file.id, viewing, desk.recent())
    }
  }

  claim desk.calls(register).any(call => call.id == file.id)
    == (file.is_looking
      and file.allows(house, price)
      and file.wishes().count(wish => is_given_up(wish, file, off, house, price)) <= 1)

  the_latest_viewing_decides(desk, register, file)
  only_offers_count(file, off, house, price)
  prove if file.last_viewing_of(house, logged_for(file.id, desk.recent())) is some(last) {
    last.reaction is not :rejected(_)
  }
}
