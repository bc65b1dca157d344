const semi = House {
  address: "1 Test Row",
  area: :riverside,
  kind: :semi,
  bedrooms: 3,
  features: [:garden],
}

test "each kind of need is met up to its edge, and not past it" {
  met: List<Need> = [
    :bedrooms(2),
    :bedrooms(3),
    :area([:station, :riverside]),
    :kind([:semi]),
    :feature(:garden),
    :budget(400_000),
  ]
  missed: List<Need> = [
    :bedrooms(4),
    :area([:station]),
    :area([]),
    :kind([:flat]),
    :feature(:parking),
    :budget(399_999),
  ]
  for need in met { expect need.is_met(semi, 400_000) }
  for need in missed { expect not need.is_met(semi, 400_000) }
}

test "a house never meets the need that its rejection implies" (
  topic: Topic,
  house: House,
  price: Price,
) {
  if topic.implied_need(house) is some(need) {
    expect need.topic() == topic and not need.is_met(house, price)
  }
}

expect Topic.bedrooms.implied_need(semi) == some(:bedrooms(4))
expect Topic.bedrooms.implied_need(House { ..semi, bedrooms: 6 }) is none
expect Topic.feature(:parking).implied_need(semi) == some(:feature(:parking))
expect Topic.price.implied_need(semi) is none
