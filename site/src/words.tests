import ./rules/buyers { Buyer }
import ./rules/fixtures { buyer }

// Each household's phone is its place in the list.
fn named(members: [List<Text>]) -> List<Household> {
  List.filled_by(members.size, id => Household {
    id,
    members: members[id].map(name => Buyer { ..buyer(household: id), name, phone: "{id}" }),
  })
}

fn short_names(members: [List<Text>]) -> List<Text> {
  told_apart(named(members)).values().map(names => names.short)
}

test "a name grows only as far as it takes to tell households apart" {
  expect short_names([["Callum Reid"], ["Eleanor Voss"]]) == ["Reid", "Voss"]
  expect short_names([["Callum Reid"], ["Morag reid", "Al reid"], ["Jo Reid", "Al Bell"]])
    == ["Callum Reid", "Morag & Al reid", "Reid & Bell"]
  expect short_names([["Callum Reid"], ["Morag Reid"], ["callum reid"]])
    == ["Callum Reid (0)", "Morag Reid", "callum reid (2)"]
}

test "a name of one word isn't doubled" {
  expect named([["Cher"], ["Reid", "Callum Reid"]]).map(full_name) == ["Cher", "Reid & Callum Reid"]
}

type Choice = Int where 0 <= it < 7

test "no two households read the same, whatever they're called" (picks: List<(Choice, Choice?)>) {
  pool: List<Text> = ["Reid", "Al Reid", "Jo Reid", "AL REID", "Bell", "Al Bell", "Reid & Bell"]
  households = named(picks.map(((one, other)) => {
    if other is some(partner) { [pool[one], pool[partner]] } else { [pool[one]] }
  }))

  names = told_apart(households).values()
  expect Set.of(names.map(each => each.short.lower_ascii())).size == picks.size
  expect Set.of(names.map(each => each.full.lower_ascii())).size == picks.size
}
