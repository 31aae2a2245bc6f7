const ann = 0
const bob = 1

fn two_carriers() -> Canyon {
  var canyon = Canyon()
  canyon.add_carrier("ann")
  canyon.add_carrier("bob")
  canyon
}

fn Canyon.walk(edit self, seat: Seat, places: [Place]) {
  for place in places { @travel(seat, place) }
}

test "a mule is filled at the rim, and eats one oat going down and two going up" {
  var canyon = two_carriers()
  canyon.walk(ann, [:juniper, :spring, :overlook])
  expect canyon.carriers[ann].oats == 8
  expect (canyon.issued, canyon.eaten) == (12, 4)

  canyon.walk(ann, [:rim, :juniper])
  expect canyon.carriers[ann].oats == 11
  expect (canyon.issued, canyon.eaten) == (18, 7)
  expect canyon.carriers[bob] == Carrier { name: "bob" }
}

test "a mule needs a path, and the oats for the step" {
  var canyon = two_carriers()
  expect canyon.travel(ann, :spring) fails :no_path(:rim, :spring)

  canyon.walk(ann, [:juniper, :mine, :echo, :narrows, :bottom, :dunes, :terrace, :fort])
  expect canyon.travel(ann, :overlook) fails :too_few_oats(2, 1)
}

test "a rival who buys from a store pays its owner, on credit if need be" {
  var canyon = two_carriers()
  canyon.walk(ann, [:juniper, :spring])
  canyon.leave_store(ann, 6, 4)
  canyon.walk(ann, [:juniper, :rim])
  canyon.walk(bob, [:overlook, :spring])

  expect canyon.buy(bob, ann, 2) == 8
  expect canyon.carriers.map(carrier => carrier.coins) == [8, -8]
  expect canyon.carriers[bob].oats == 12
  expect canyon.carriers[ann].store_at(:spring) == Store { oats: 4, price: 4 }
}

test "adding to a store reprices it, and its owner takes oats back for nothing" {
  var canyon = two_carriers()
  canyon.travel(ann, :juniper)
  canyon.leave_store(ann, 3, 2)
  canyon.leave_store(ann, 4, 9)
  expect canyon.carriers[ann].store_at(:juniper) == Store { oats: 7, price: 9 }

  _ = canyon.buy(ann, ann, 7)
  expect (canyon.carriers[ann].oats, canyon.carriers[ann].coins) == (11, 0)
}

test "nobody stores oats that they lack, or buys oats that aren't there or don't fit" {
  var canyon = two_carriers()
  expect canyon.leave_store(ann, 1, 1) fails :at_rim
  canyon.travel(ann, :juniper)
  expect canyon.leave_store(ann, 12, 1) fails :too_few_oats(12, 11)

  canyon.leave_store(ann, 5, 1)
  expect canyon.buy(bob, ann, 1) fails :not_for_sale(0)
  canyon.travel(bob, :juniper)
  expect canyon.buy(bob, ann, 6) fails :not_for_sale(5)
  expect canyon.buy(bob, ann, 2) fails :too_heavy(1)
}
