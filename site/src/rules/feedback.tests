import ./fixtures { buyer, logged_in, seen, semi }
import ./households { gather }

test "feedback joins its own household's file, and counts once for a couple" {
  (first, second, third) =
    (seen(1, semi(), :liked), seen(2, semi(), :liked), seen(3, semi(), :liked))
  register = [buyer(household: 1, viewings: [second]), buyer(household: 2), buyer(household: 1)]
  logged = [logged_in(0, 1, third), logged_in(1, 1, first), logged_in(1, 99, second)]
  expect gather(register).map(household => with_feedback(household, logged).viewings())
    == [[logged[1].viewing, second, logged[0].viewing], []]
}

test "feedback is saved as earlier versions of the page saved it" {
  house = `{"address":"1 October Road","area":"riverside","kind":"semi","bedrooms":3,"features":[]}`
  saved = `{"listing":4,"household":7,"viewing":{"date":"2026-10-01","house":HOUSE,"asking":400000,"reaction":"liked","remark":"","revision":0},"booking":2,"carried_in":5}`.replace(
    "HOUSE",
    house,
  )
  viewing = seen(1, semi(lacks: Feature.all), :liked)
  entry = Feedback { ..logged_in(4, 7, viewing, booking: 2), carried_in: 5 }
  expect json.encode(entry) == saved and json.try_decode<Feedback>(saved) == some(entry)
}

test "a house can only be turned down for what it could lack" {
  expect possible_reasons(semi(lacks: [:study]))
    == [:price, :area, :kind, :bedrooms, :feature(:study)]
  expect possible_reasons(House { ..semi(), bedrooms: 6 }) == [:price, :area, :kind]
}
