test "filling keeps the bookings, skips those who said no and stops at six" {
  var day = Saturday()
  day.book(5, 450_000)
  day.move(5, 2)
  day.record_refusal(2)
  day.fill([1, 2, 3, 4, 5, 6, 7, 8, 9], 450_000)
  expect day.slots == [1, 3, 5, 4, 6, 7]
  expect day.booked_count() == 6 and day.first_free() is none
}

test "a cancelled slot is the next to be booked" {
  var day = Saturday()
  day.fill([1, 2, 3], 450_000)
  day.cancel(2)
  day.book(3, 450_000)
  day.book(9, 450_000)
  expect day.slots == [1, 9, 3, none, none, none]
}

test "moving to a slot that's taken swaps the two" {
  var day = Saturday()
  day.fill([1, 2, 3], 450_000)
  day.move(1, 2)
  day.move(9, 0)
  expect day.slots == [3, 2, 1, none, none, none]
}

test "nobody is both booked and marked as having said no" {
  var day = Saturday()
  day.book(1, 450_000)
  day.record_refusal(1)
  expect day.booked_count() == 0 and day.refusals == [1]
  day.book(1, 450_000)
  expect day.slot_of(1) == 0 and day.refusals == []
}

test "a saved day with a household in two slots isn't read" {
  expect json.try_decode<Saturday>(`{"slots":[1,2,null,null,null,null],"declined":[]}`) is not none
  expect json.try_decode<Saturday>(`{"slots":[1,1,null,null,null,null],"declined":[]}`) is none
}
