const ann = 0
const bob = 1
const cat = 2

fn go(place: Place) -> Action { :go(place, false) }

// Plays the actions for one seat while the others wait, and returns the events of the last.
fn Game.run(edit self, seat: Seat, actions: [Action]) -> ignorable List<Event> {
  var events = List<Event>()
  for action in actions {
    while @turn is some(other) and other != seat { _ = @play(other, :wait) }
    events = @play(seat, action)
  }

  events
}

test "turns go round, and only a whole move uses one" {
  var game = Game(["ann", "bob"])
  expect game.play(bob, :wait) fails Refusal.not_your_turn
  _ = game.play(ann, :pack([:mine]))
  expect game.play(ann, :deliver) fails canyon.Refusal.no_sack(:rim)
  expect game.turn == ann

  expect game.play(ann, go(:juniper)) == [:traveled(ann, :rim, :juniper)]
  expect game.turn == bob and game.day == 1
  _ = game.play(bob, :wait)
  expect game.turn == ann and game.day == 2
}

test "everyone who delivers on a place's first day gets the bonus" {
  var game = Game(["ann", "bob", "cat"])
  for seat in [ann, bob, cat] { game.run(seat, [:pack([:juniper]), go(:juniper)]) }
  expect game.run(bob, [:deliver]) == [:delivered(bob, 6, true)]
  expect game.run(cat, [:deliver]) == [:delivered(cat, 6, true)]
  expect game.run(ann, [:deliver]) == [:delivered(ann, 4, false)]
  expect game.run(bob, [go(:rim)]) == [:traveled(bob, :juniper, :rim), :cashed(bob, 6)]
  expect game.leaders() == [bob]

  game.run(cat, [go(:rim)])
  expect game.leaders() == [bob, cat]
  game.retire(bob)
  expect game.leaders() == [cat]
}

test "a step that would strand a carrier has to be insisted on" {
  var game = Game(["ann"])
  game.run(ann, [go(:juniper), go(:mine), go(:echo), go(:narrows)])
  expect game.play(ann, go(:bottom)) fails Refusal.would_be_stranded(:bottom)
  expect game.play(ann, :go(:bottom, true))
    == [:traveled(ann, :narrows, :bottom), :outlook_changed(ann, :stranded)]
}

test "a warning comes first, then the stranding, then the relief" {
  var game = Game(["ann", "bob"])
  game.run(ann, [:pack([:cave]), go(:juniper), go(:spring), :store(4, 3)])
  expect game.run(ann, [go(:cave)])[1..] == [:outlook_changed(ann, :at_risk(3, [:spring]))]
  expect game.run(bob, [go(:overlook), go(:spring), :buy(2, none)])
    == [:bought(bob, ann, 2, 6), :outlook_changed(ann, :stranded)]
  expect game.run(bob, [:store(1, 10)])
    == [:stored(bob, 1, 10), :outlook_changed(ann, :at_risk(3, [:spring]))]
}

test "a buyer gets their own oats first, or else the cheapest, unless they name an owner" {
  var game = Game(["ann", "bob", "cat"])
  game.run(ann, [go(:juniper), :store(1, 7)])
  game.run(bob, [go(:juniper), :store(2, 3)])
  game.run(cat, [go(:juniper), :store(1, 9), go(:mine), go(:juniper)])
  game.retire(ann)
  expect game.run(cat, [:buy(1, none)]) == [:bought(cat, cat, 1, 9)]
  expect game.run(cat, [:buy(1, none)]) == [:bought(cat, bob, 1, 3)]
  expect game.run(cat, [:buy(1, "ann")]) == [:bought(cat, ann, 1, 7)]
  expect game.play(cat, :buy(1, "dan")) fails Refusal.no_such_carrier
  game.run(cat, [:buy(1, none)])
  expect game.play(cat, :buy(1, none)) fails Refusal.no_store_here
  expect game.canyon.carriers.map(carrier => carrier.coins) == [7, 6, -13]
}

test "the season ends after everyone's turn on its last day" {
  var game = Game(["ann", "bob"])
  for _ in 0..30 {
    _ = game.play(ann, :wait)
    _ = game.play(bob, :wait)
  }

  expect game.turn is none
}

test "a retired carrier's turns are skipped, and the game ends with the last carrier" {
  var game = Game(["ann", "bob", "cat"])
  game.retire(ann)
  expect game.turn == bob
  game.retire(cat)
  _ = game.play(bob, :wait)
  expect game.turn == bob and game.day == 2
  game.retire(bob)
  expect game.turn is none
}
