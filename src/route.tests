fn way_from(place: Place, oats: Size, stores: [(Place, Size)]) -> List<Place>? {
  var feed: [Size; place_count] = [0; place_count]
  for (at, stored) in stores { feed[Int(at)] = stored }
  way_home(Position { place, oats, feed })
}

test "a mule needs two oats for each step up, and not one more" {
  expect way_from(:rim, 0, []) is some([])
  expect way_from(:mine, 4, []) is some([:juniper, :rim])
  expect way_from(:mine, 3, []) is none
}

test "feed counts only if the mule can reach it" {
  expect way_from(:mine, 0, [(:mine, 4)]) is some([:juniper, :rim])
  expect way_from(:mine, 2, [(:juniper, 2)]) is some([:juniper, :rim])
  expect way_from(:mine, 1, [(:juniper, 50)]) is none
  expect way_from(:mine, 3, [(:overlook, 50)]) is none
}

test "the way home may begin downhill, or cross to another branch" {
  expect way_from(:mine, 1, [(:echo, 6)]) is some([:echo, :mine, :juniper, :rim])
  expect way_from(:mine, 1, [(:echo, 5)]) is none
  expect way_from(:mine, 3, [(:spring, 2), (:overlook, 2)])
    is some([:juniper, :spring, :overlook, :rim])
}

test "a store that's passed twice feeds the mule once" {
  expect way_from(:mine, 0, [(:mine, 2), (:echo, 4)]) is none
}
