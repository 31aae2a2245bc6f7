test "a reward adds to first and later mail at its own place, until it's replaced" {
  var rewards = Rewards()
  rewards.set(:bottom, 30)
  rewards.set(:echo, 5)
  rewards.set(:bottom, 20)
  expect (rewards.pay(:bottom, true), rewards.pay(:bottom, false)) == (90, 80)
  expect (rewards.pay(:echo, true), rewards.pay(:cave, true)) == (29, 24)

  for place in [Place.echo, Place.bottom] { rewards.set(place, 0) }
  expect rewards == Rewards()
}

test "the rim takes no reward" {
  var rewards = Rewards()
  expect rewards.set(:rim, each(0, 1, 30)) fails :at_rim
}

test "a reward on its own has to leave its place paying less than any deeper one" {
  place = each(Place.all[1..])
  for reward in 0..=30 {
    var rewards = Rewards()
    rewards.set(place, reward) catch _ {}
    expect rewards.at(place) == if reward <= [0, 2, 4, 9, 17, 30][place.depth] { reward } else { 0 }
  }
}

test "rewards at all the deeper places make room for more, and then have to stay" {
  var rewards = Rewards()
  rewards.set(:narrows, 10)
  expect rewards.set(:echo, 19) fails :outpays_deeper(:echo, 43, :dunes, 34)
  rewards.set(:dunes, 10)
  rewards.set(:echo, 19)
  expect rewards.set(:echo, 20) fails :outpays_deeper(:echo, 44, :narrows, 44)
  expect rewards.set(:dunes, 9) fails :outpays_deeper(:echo, 43, :dunes, 43)
  expect rewards.set(:narrows, 0) fails :outpays_deeper(:echo, 43, :narrows, 34)
}

test "every place can have the most, if they're raised from the bottom and lowered from the top" {
  var rewards = Rewards()
  for place in reverse Place.all[1..] { rewards.set(place, 30) }
  for place in Place.all[1..] { rewards.set(place, 0) }
  expect rewards == Rewards()
}
