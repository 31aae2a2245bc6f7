expect Place.all.size == place_count
expect Place.spring.neighbors() == [:juniper, :overlook, :cave, :terrace]
expect step_oats(:rim, :juniper) == 1
expect step_oats(:juniper, :rim) == 2
expect step_oats(:rim, :spring) is none
expect step_oats(:cave, :cave) is none

test "every place below the rim has a way up" {
  place = each(Place.all)
  expect place == :rim or place.neighbors().any(other => other.depth < place.depth)
}

test "no two places begin with the same letter" {
  expect Set.of(Place.all.map(place => place.name[0])).size == place_count
}

// The claims take the map and the pay as given, so these hold them to what README.md shows.
test "the paths are just those on the map" {
  paths = Place.all.map(place => {
    below = place.neighbors().filter(other => other.depth > place.depth)
    "{place.name[..1]}{place.depth}:{below.map(other => other.name[..1]).join("")}"
  })

  expect paths.join(" ") == "r0:jo j1:ms o1:sf m2:e s2:ct f2:t e3:n c3:n t3:d n4:b d4:b b5:"
}

test "mail pays what the map says" {
  place = each(Place.all)
  expect place.pay(false) == [0, 4, 9, 18, 34, 60][place.depth]
  expect place.pay(true) == [0, 6, 13, 24, 42, 70][place.depth]
}
