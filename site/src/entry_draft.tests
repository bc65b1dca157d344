import time { Date }
import ./rules/households { gather }
import ./rules/upkeep { amended }
import ./town/register

const today = Date.of(2027, 1, 9) else panic("January has this day")

test "any entry in the register comes through the form just as it was" {
  for household in gather(register.entries) {
    for buyer in household.members {
      saved = EntryDraft.of(buyer).entry() else panic("its prices can be read")
      expect amended(household, :change_entry(buyer, saved, today), []) == household
    }
  }
}

test "unticking an area and ticking it again changes nothing, whatever order they were in" {
  beaumont = gather(register.entries)[16]
  var typed = EntryDraft.of(beaumont.members[0])
  expect typed.areas == [:villages, :old_town]
  for is_accepted in [false, true] { typed.set_area(:villages, is_accepted) }
  saved = typed.entry() else panic("its prices can be read")
  expect amended(beaumont, :change_entry(beaumont.members[0], saved, today), []) == beaumont
}
