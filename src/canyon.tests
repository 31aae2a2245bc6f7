const ann = 0
const bob = 1

fn two_carriers() -> Canyon {
  var canyon = Canyon(Rewards())
  canyon.add_carrier("ann")
  canyon.add_carrier("bob")
  canyon
}

fn Canyon.walk(edit self, seat: Seat, places: [Place]) {
  for place in places { @travel(seat, place) }
}

test "a mule is filled at the rim, and eats one oat going down and two going up" {
  var canyon = two_carriers()
  canyon.walk(ann, [:juniper, :spring, :overlook])
  expect canyon.carriers[ann].oats == 8
  expect (canyon.issued, canyon.eaten) == (12, 4)

  canyon.walk(ann, [:rim, :juniper])
  expect canyon.carriers[ann].oats == 11
  expect (canyon.issued, canyon.eaten) == (18, 7)
  expect canyon.carriers[bob] == Carrier { name: "bob" }
}

test "a mule needs a path, and the oats for the step" {
  var canyon = two_carriers()
  expect canyon.travel(ann, :spring) fails :no_path(:rim, :spring)

  canyon.walk(ann, [:juniper, :mine, :echo, :narrows, :bottom, :dunes, :terrace, :fort])
  expect canyon.travel(ann, :overlook) fails :too_few_oats(2, 1)
}

test "a rival who buys from a store pays its owner, on credit if need be" {
  var canyon = two_carriers()
  canyon.walk(ann, [:juniper, :spring])
  canyon.leave_store(ann, 6, 4)
  canyon.walk(ann, [:juniper, :rim])
  canyon.walk(bob, [:overlook, :spring])

  expect canyon.buy(bob, ann, 2) == 8
  expect canyon.carriers.map(carrier => carrier.coins) == [8, -8]
  expect canyon.carriers[bob].oats == 12
  expect canyon.carriers[ann].store_at(:spring) == Store { oats: 4, price: 4 }
}

test "adding to a store reprices it, and its owner takes oats back for nothing" {
  var canyon = two_carriers()
  canyon.travel(ann, :juniper)
  canyon.leave_store(ann, 3, 2)
  canyon.leave_store(ann, 4, 9)
  expect canyon.carriers[ann].store_at(:juniper) == Store { oats: 7, price: 9 }

  _ = canyon.buy(ann, ann, 7)
  expect (canyon.carriers[ann].oats, canyon.carriers[ann].coins) == (11, 0)
}

test "nobody stores oats that they lack, or buys oats that aren't there or don't fit" {
  var canyon = two_carriers()
  expect canyon.leave_store(ann, 1, 1) fails :at_rim
  canyon.travel(ann, :juniper)
  expect canyon.leave_store(ann, 12, 1) fails :too_few_oats(12, 11)

  canyon.leave_store(ann, 5, 1)
  expect canyon.buy(bob, ann, 1) fails :not_for_sale(0)
  canyon.travel(bob, :juniper)
  expect canyon.buy(bob, ann, 6) fails :not_for_sale(5)
  expect canyon.buy(bob, ann, 2) fails :too_heavy(1)
}

test "mail takes room from oats, and is paid for at the rim" {
  var canyon = two_carriers()
  canyon.pack(ann, [:juniper, :mine])
  canyon.travel(ann, :juniper)
  expect canyon.carriers[ann].oats == 7
  expect canyon.deliver(ann, true) == 6
  canyon.travel(ann, :mine)
  expect canyon.deliver(ann, false) == 9
  canyon.travel(ann, :juniper)
  expect (canyon.carriers[ann].receipts, canyon.carriers[ann].coins) == (15, 0)

  canyon.travel(ann, :rim)
  expect (canyon.carriers[ann].receipts, canyon.carriers[ann].coins) == (0, 15)
}

test "each carrier has one sack for each place" {
  var canyon = two_carriers()
  expect canyon.pack(ann, [:mine, :mine]) fails :no_mail_waiting(:mine)
  expect canyon.pack(ann, [:rim]) fails :no_mail_waiting(:rim)
  canyon.pack(ann, [:juniper, :mine])
  canyon.travel(ann, :juniper)
  _ = canyon.deliver(ann, true)
  canyon.unload_sack(ann, :mine)
  expect canyon.deliver(ann, true) fails :no_sack(:juniper)
  expect canyon.pack(ann, [:echo]) fails :below_rim

  canyon.travel(ann, :rim)
  expect canyon.pack(ann, [:juniper]) fails :no_mail_waiting(:juniper)
  expect canyon.pack(ann, [:mine]) fails :no_mail_waiting(:mine)
  canyon.pack(bob, [:juniper, :mine])
}

test "a mule eats the oats that new mail leaves no room for" {
  var canyon = two_carriers()
  canyon.walk(ann, [:juniper, :rim])
  canyon.pack(ann, [:juniper, :mine, :echo])
  expect (canyon.carriers[ann].oats, canyon.eaten) == (6, 6)
  expect canyon.pack(ann, Place.all[1..8]) fails :too_heavy(12)

  canyon.pack(ann, Place.all[1..7])
  expect canyon.travel(ann, :juniper) fails :too_few_oats(1, 0)
}

test "one load isn't enough for the bottom and back, but a store on the way makes it so" {
  expect Place.bottom.depth * (trail.descent_oats + trail.climb_oats) > max_load

  var canyon = two_carriers()
  canyon.walk(ann, [:juniper, :spring])
  canyon.leave_store(ann, 5, 10)
  canyon.walk(ann, [:juniper, :rim])
  canyon.pack(ann, [:bottom])
  canyon.walk(ann, [:juniper, :spring])
  _ = canyon.buy(ann, ann, 2)
  canyon.walk(ann, [:cave, :narrows, :bottom])
  _ = canyon.deliver(ann, true)
  canyon.walk(ann, [:dunes, :terrace, :spring])
  _ = canyon.buy(ann, ann, 3)
  canyon.walk(ann, [:overlook, :rim])
  expect (canyon.carriers[ann].coins, canyon.carriers[ann].oats) == (70, 0)
}

// Ann ends at the cave with two oats, and needs all four in her store at the spring. Bob stands
// beside that store.
fn ann_counting_on_her_store() -> Canyon {
  var canyon = two_carriers()
  canyon.pack(ann, [:cave])
  canyon.travel(ann, :juniper)
  canyon.leave_store(ann, 1, 5)
  canyon.travel(bob, :juniper)
  _ = canyon.buy(bob, ann, 1)
  canyon.travel(bob, :spring)
  canyon.travel(ann, :spring)
  canyon.leave_store(ann, 4, 5)
  canyon.travel(ann, :cave)
  _ = canyon.deliver(ann, true)
  canyon
}

test "a purchase can strand the store's owner, and a new store can free them" {
  var canyon = ann_counting_on_her_store()
  expect canyon.way_home(ann) is some([:spring, :juniper, :rim])
  _ = canyon.buy(bob, ann, 1)
  expect canyon.way_home(ann) is none

  canyon.travel(bob, :overlook)
  canyon.leave_store(bob, 1, 10)
  expect canyon.way_home(ann) is some([:spring, :overlook, :rim])
}

type Handful = Int where 0 <= it <= 4
type Pile = Int where 0 <= it <= 20

test "a real mule can follow the way home within its load" (
  place: Place,
  oats: Handful,
  sack_count: Handful,
  handfuls: [Handful; place_count],
  pile: (Place, Pile),
) {
  var walker = Carrier { name: "ann", place, oats, sacks: Place.all[1..1 + sack_count] }
  var seller = Carrier { name: "bob" }
  for at in 1..place_count { walker.stores[at].oats = handfuls[at] }
  seller.stores[Int(pile.0)].oats = pile.1
  issued = oats + handfuls[1..].sum() + pile.1
  var canyon = Canyon { carriers: [walker, seller], rewards: Rewards(), issued }

  way = canyon.way_home(ann) else return
  for address in Place.all[1..1 + sack_count] { canyon.unload_sack(ann, address) }
  for to in way {
    for owner in [ann, bob] {
      carrier = canyon.carriers[ann]
      amount = min(carrier.room(), canyon.carriers[owner].store_at(carrier.place).oats)
      if amount > 0 { _ = canyon.buy(ann, owner, amount) }
    }

    canyon.travel(ann, to)
  }

  expect canyon.carriers[ann].place == :rim
}

test "a carrier is at risk while counting on a store" {
  var canyon = ann_counting_on_her_store()
  expect canyon.outlook(ann) == :at_risk(4, [:spring])
  expect canyon.outlook(bob) == :safe

  canyon.travel(ann, :spring)
  expect canyon.outlook(ann) == :at_risk(4, [:spring])
  _ = canyon.buy(ann, ann, 4)
  expect canyon.outlook(ann) == :safe
}

test "the ranger tows only the stranded, for a fee and their receipts" {
  var canyon = ann_counting_on_her_store()
  expect canyon.rescue(ann) fails :not_stranded
  _ = canyon.buy(bob, ann, 1)
  expect canyon.outlook(ann) == :stranded

  canyon.rescue(ann)
  carrier = canyon.carriers[ann]
  expect (carrier.place, carrier.oats, carrier.receipts, carrier.coins) == (:rim, 2, 0, 5)
  expect carrier.store_at(:spring) == Store { oats: 3, price: 5 }
}
