import ./fixtures { buyer, seen, semi }
import ./households { gather }

test "feedback joins its own household's file, and counts once for a couple" {
  (first, second, third) =
    (seen(1, semi(), :liked), seen(2, semi(), :liked), seen(3, semi(), :liked))
  register = [buyer(household: 1, viewings: [second]), buyer(household: 2), buyer(household: 1)]
  logged = [
    Feedback { listing: 0, household: 1, viewing: third },
    Feedback { listing: 1, household: 1, viewing: first },
    Feedback { listing: 1, household: 99, viewing: second },
  ]
  expect gather(register).map(household => with_feedback(household, logged).viewings())
    == [[logged[1].filed(), second, logged[0].filed()], []]
}

test "a house can only be turned down for what it could lack" {
  expect possible_reasons(semi(lacks: [:study]))
    == [:price, :area, :kind, :bedrooms, :feature(:study)]
  expect possible_reasons(House { ..semi(), bedrooms: 6 }) == [:price, :area, :kind]
}
