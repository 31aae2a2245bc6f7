const ann = 0
const bob = 1

fn two_carriers() -> Canyon {
  var canyon = Canyon()
  canyon.add_carrier("ann")
  canyon.add_carrier("bob")
  canyon
}

fn Canyon.walk(edit self, seat: Seat, places: [Place]) {
  for place in places { @travel(seat, place) }
}

test "a mule is filled at the rim, and eats one oat going down and two going up" {
  var canyon = two_carriers()
  canyon.walk(ann, [:juniper, :spring, :overlook])
  expect canyon.carriers[ann].oats == 8
  expect (canyon.issued, canyon.eaten) == (12, 4)

  canyon.walk(ann, [:rim, :juniper])
  expect canyon.carriers[ann].oats == 11
  expect (canyon.issued, canyon.eaten) == (18, 7)
  expect canyon.carriers[bob] == Carrier { name: "bob" }
}

test "a mule needs a path, and the oats for the step" {
  var canyon = two_carriers()
  expect canyon.travel(ann, :spring) fails :no_path(:rim, :spring)

  canyon.walk(ann, [:juniper, :mine, :echo, :narrows, :bottom, :dunes, :terrace, :fort])
  expect canyon.travel(ann, :overlook) fails :too_few_oats(2, 1)
}
