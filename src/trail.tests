expect Place.all.size == place_count
expect Place.spring.neighbors() == [:juniper, :overlook, :cave, :terrace]
expect step_oats(:rim, :juniper) == 1
expect step_oats(:juniper, :rim) == 2
expect step_oats(:rim, :spring) is none
expect step_oats(:cave, :cave) is none

test "every place below the rim has a way up" {
  place = each(Place.all)
  expect place == :rim or place.neighbors().any(other => other.depth < place.depth)
}

test "no two places begin with the same letter" {
  expect Set.of(Place.all.map(place => place.name[0])).size == place_count
}
