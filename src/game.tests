import random
import ./news
import ./helpers { random_rewards }
import ./view

const ann = 0
const bob = 1
const cat = 2

fn go(place: Place) -> Action { :go(place, false) }

// Plays the actions for one seat while the others wait, and returns the events of the last.
fn Game.run(edit self, seat: Seat, actions: [Action]) -> ignorable List<Event> {
  var events = List<Event>()
  for action in actions {
    while @turn is some(other) and other != seat { _ = @play(other, :wait) }
    events = @play(seat, action)
  }

  events
}

test "turns go round, and only a whole move uses one" {
  var game = Game(["ann", "bob"], Rewards())
  expect game.play(bob, :wait) fails Refusal.not_your_turn
  _ = game.play(ann, :pack([:mine]))
  expect game.play(ann, :deliver) fails canyon.Refusal.no_sack(:rim)
  expect game.turn == ann

  expect game.play(ann, go(:juniper)) == [:traveled(ann, :rim, :juniper)]
  expect game.turn == bob and game.day == 1
  _ = game.play(bob, :wait)
  expect game.turn == ann and game.day == 2
}

test "everyone who delivers on a place's first day gets the bonus" {
  var game = Game(["ann", "bob", "cat"], Rewards())
  for seat in [ann, bob, cat] { game.run(seat, [:pack([:juniper]), go(:juniper)]) }
  expect game.run(bob, [:deliver]) == [:delivered(bob, 6, true)]
  expect game.run(cat, [:deliver]) == [:delivered(cat, 6, true)]
  expect game.run(ann, [:deliver]) == [:delivered(ann, 4, false)]
  expect game.run(bob, [go(:rim)]) == [:traveled(bob, :juniper, :rim), :cashed(bob, 6)]
  expect game.leaders() == [bob]

  game.run(cat, [go(:rim)])
  expect game.leaders() == [bob, cat]
  game.retire(bob)
  expect game.leaders() == [bob, cat]
}

test "a step that would strand a carrier has to be insisted on" {
  var game = Game(["ann"], Rewards())
  game.run(ann, [go(:juniper), go(:mine), go(:echo), go(:narrows)])
  expect game.play(ann, go(:bottom)) fails Refusal.would_be_stranded(:bottom)
  expect game.play(ann, :go(:bottom, true))
    == [:traveled(ann, :narrows, :bottom), :outlook_changed(ann, :stranded)]
}

test "a warning comes first, then the stranding, then the relief" {
  var game = Game(["ann", "bob"], Rewards())
  game.run(ann, [:pack([:cave]), go(:juniper), go(:spring), :store(4, 3)])
  expect game.run(ann, [go(:cave)])[1..] == [:outlook_changed(ann, :at_risk(3, [:spring]))]
  expect game.run(bob, [go(:overlook), go(:spring), :buy(2, none)])
    == [:bought(bob, ann, 2, 6), :outlook_changed(ann, :stranded)]
  expect game.run(bob, [:store(1, 10)])
    == [:stored(bob, 1, 10), :outlook_changed(ann, :at_risk(3, [:spring]))]
}

test "a buyer gets their own oats first, or else the cheapest, unless they name an owner" {
  var game = Game(["ann", "bob", "cat"], Rewards())
  game.run(ann, [go(:juniper), :store(1, 7)])
  game.run(bob, [go(:juniper), :store(2, 3)])
  game.run(cat, [go(:juniper), :store(1, 9), go(:mine), go(:juniper)])
  game.retire(ann)
  expect game.run(cat, [:buy(1, none)]) == [:bought(cat, cat, 1, 9)]
  expect game.run(cat, [:buy(1, none)]) == [:bought(cat, bob, 1, 3)]
  expect game.run(cat, [:buy(1, "ann")]) == [:bought(cat, ann, 1, 7)]
  expect game.play(cat, :buy(1, "dan")) fails Refusal.no_such_carrier
  game.run(cat, [:buy(1, none)])
  expect game.play(cat, :buy(1, none)) fails Refusal.no_store_here
  expect game.canyon.carriers.map(carrier => carrier.coins) == [7, 6, -13]
}

test "between equal prices, the earlier seat sells, even if it has too few" {
  var game = Game(["ann", "bob", "cat"], Rewards())
  game.run(bob, [go(:juniper), :store(2, 4)])
  game.run(ann, [go(:juniper), :store(1, 4)])
  game.run(cat, [go(:juniper), go(:mine), go(:juniper), :wait])
  expect game.run(cat, [:buy(2, none)]) fails canyon.Refusal.not_for_sale(1)
  expect game.run(cat, [:buy(1, none)]) == [:bought(cat, ann, 1, 4)]
  expect game.run(cat, [:buy(2, none)]) == [:bought(cat, bob, 2, 8)]
}

test "the season ends after everyone's turn on its last day" {
  var game = Game(["ann", "bob"], Rewards())
  for _ in 0..30 {
    _ = game.play(ann, :wait)
    _ = game.play(bob, :wait)
  }

  expect game.turn is none
}

test "a retired carrier's turns are skipped, and the game ends with the last carrier" {
  var game = Game(["ann", "bob", "cat"], Rewards())
  game.retire(ann)
  expect game.turn == bob
  game.retire(cat)
  _ = game.play(bob, :wait)
  expect game.turn == bob and game.day == 2
  game.retire(bob)
  expect game.turn is none
}

// Mostly moves that make sense, so that seasons get deep into the canyon.
fn random_action(edit rng: random.Rng, carrier: canyon.Carrier) -> Action {
  neighbors = carrier.place.neighbors()
  match rng.below(16) {
    0 => :pack(rng.sample(Place.all, rng.below(5)))
    1..=3 => :buy(rng.between(1, 3), none)
    4 => :abandon(Place.all[rng.below(Place.all.size)])
    5..=7 => :deliver
    8 | 9 => :store(rng.between(1, 6), rng.between(1, 10))
    10 => :rescue
    11 if rng.chance(0.2) => :wait
    else => :go(neighbors[rng.below(neighbors.size)], rng.chance(0.3))
  }
}

test "in any season, what players are told matches the state of play" (seed: u32) {
  var rng = random.new(seed)
  names = List.filled_by(rng.between(1, 6), seat => "p{seat}")
  var game = Game(names, Rewards()), turns = 0, deliveries = Set<(Seat, Place)>()
  var coins = List.filled(names.size, 0), receipts = List.filled(names.size, 0)
  var outlooks = List.filled(names.size, Outlook.safe)

  while game.turn is some(seat) {
    action = random_action(edit rng, game.canyon.carriers[seat])
    was_stranded = outlooks[seat] is :stranded
    events = game.play(seat, action) catch _ { continue }
    if action.ends_turn() { turns += 1 }
    for event in events {
      expect news.report([event], game).ends_with("\n")
      match event {
        :bought(buyer, owner, _, cost) => {
          coins[buyer] -= cost
          coins[owner] += cost
        }
        :delivered(who, pay, _) => {
          expect deliveries.add((who, game.canyon.carriers[who].place))
          receipts[who] += pay
        }
        :traveled(who, _, :rim) => {
          expect events.has(:cashed(who, receipts[who])) == (receipts[who] > 0)
          coins[who] += replace(edit receipts[who], 0)
        }
        :rescued(who) => {
          coins[who] -= 5
          receipts[who] = 0
        }
        :outlook_changed(who, outlook) => outlooks[who] = outlook
        else => {}
      }
    }

    // Only the ranger or a rival can help the stranded, and nobody strands themselves unwarned.
    if action is not :rescue and action is not :go(_, true) {
      expect (outlooks[seat] is :stranded) == was_stranded
    }

    expect view.prompt(game, seat).contains("STRANDED") == (outlooks[seat] is :stranded)
    expect view.look(game, bots: Map()).count("STRANDED")
      == outlooks.count(outlook => outlook is :stranded)
    for who, carrier in game.canyon.carriers {
      expect (carrier.coins, carrier.receipts) == (coins[who], receipts[who])
      expect game.canyon.outlook(who) == outlooks[who]
      expect (outlooks[who] is :safe) == (carrier.oats >= 2 * carrier.place.depth)
    }
  }

  expect turns == 30 * names.size
}

test "in any season, the scores rank everyone who began it, whoever has left" (seed: u32) {
  var rng = random.new(seed)
  names = List.filled_by(rng.between(1, 6), seat => "p{seat}")
  var game = Game(names, Rewards()), gone = Set<Seat>()
  while game.turn is some(seat) {
    if rng.chance(0.005) {
      leaver = rng.below(names.size)
      game.retire(leaver)
      gone.add(leaver)
    } else {
      _ = game.play(seat, random_action(edit rng, game.canyon.carriers[seat])) catch _ {}
    }
  }

  carriers = game.canyon.carriers
  ranked = List.filled_by(names.size, seat => (-carriers[seat].coins, seat)).sorted()
  lines = view.final_scores(game, bots: Map()).lines()[2..].map(line => copy line)
  expect lines.size == names.size + 1
  for at, (_, seat) in ranked {
    label = if gone.has(seat) { "p{seat} (left)" } else { "p{seat}" }
    expect lines[at].starts_with("  {label}: {carriers[seat].coins} coin")
    expect lines[at].ends_with("never reached the rim)") == (carriers[seat].receipts > 0)
    expect lines[names.size].contains("p{seat}") == (ranked[at].0 == ranked[0].0)
  }
}

// Walks a mule from the rim to a place, straight down.
fn descend(edit trail_state: Canyon, seat: Seat, place: Place) {
  above = place.neighbors().first_where(up => up.depth < place.depth) else return
  descend(edit trail_state, seat, above)
  trail_state.travel(seat, place)
}

// It's ann's turn, somewhere below the rim, and carriers who have since left have stored some feed.
fn random_plight(edit rng: random.Rng, day: Int) -> Game {
  var trail_state = Canyon(Rewards())
  trail_state.add_carrier("ann")
  trail_state.pack(ann, rng.sample(Place.all[1..], rng.below(6)))
  for _ in 0..rng.between(1, 6) {
    paths = trail_state.carriers[ann].place.neighbors().filter(place => place != :rim)
    trail_state.travel(ann, paths[rng.below(paths.size)]) catch :too_few_oats(_, _) { break }
  }

  // Feed where she stands can be bought now, or on the way back from a store further on.
  stored = rng.between(0, trail_state.carriers[ann].oats)
  if stored > 0 and rng.chance(0.5) { trail_state.leave_store(ann, stored, 1) }

  for at, place in rng.sample(Place.all[1..], rng.below(7)) {
    trail_state.add_carrier(place.name)
    descend(edit trail_state, at + 1, place)
    trail_state.leave_store(at + 1, rng.between(1, max_load - place.depth), 1)
  }

  Game { canyon: trail_state, day, playing: [ann] }
}

// Buys one oat for ann, if there's one here and it fits.
fn Game.buy_an_oat(edit self) -> Bool {
  _ = @play(ann, :buy(1, none)) catch _ { return false }
  true
}

// Ann abandons some sacks, and then walks the way, buying all that fits unless a prompt says less.
fn gets_home(start: Game, way: [Place], abandoned: Int) -> Bool {
  var game = start
  for address in start.canyon.carriers[ann].sacks[..abandoned] {
    game.run(ann, [:abandon(address)])
  }

  for to in way {
    prompt = view.prompt(game, ann).replace("Buy nothing", "Buy just 0")
    for _ in 0..(prompt.cut_text("Buy just ").1?.cut(' ').0.to_int() else max_load) {
      if not game.buy_an_oat() { break }
    }

    game.run(ann, [go(to)]) catch _ { return false }
  }

  game.canyon.carriers[ann].place == :rim
}

// The way home that ann's prompt shows, if any, and how many sacks it tells her to abandon.
fn read_advice(game: Game) -> (List<Place>, Int)? {
  prompt = view.prompt(game, ann)
  advice = try prompt.cut_text("A way home: ").1
  names = advice.cut('.').0.split_text(", ")
  way = names.map(name => Place.from_name(name) else panic("not a place"))
  (way, advice.cut_text("abandon ").1?.cut(' ').0.to_int() else 0)
}

test "whoever does as the prompt says gets home, with all the mail that way allows" (seed: u32) {
  var rng = random.new(seed)
  for _ in 0..20 {
    game = random_plight(edit rng, 1)
    (way, abandoned) = read_advice(game) else continue
    expect gets_home(game, way, abandoned)
    expect abandoned == 0 or not gets_home(game, way, abandoned - 1)
  }
}

// Tries every series of purchases and steps that ann could make.
fn can_get_home(start: Canyon, steps: Int) -> Bool {
  place = start.carriers[ann].place
  if place == :rim { return true }
  if steps < place.depth { return false }

  for to in place.neighbors() {
    var after = copy start
    after.travel(ann, to) catch _ { continue }
    if can_get_home(after, steps - 1) { return true }
  }

  owner = start.carriers.find_where(seller => seller.store_at(place).oats > 0) else return false
  var after = copy start
  _ = after.buy(ann, owner, 1) catch _ { return false }
  can_get_home(after, steps)
}

test "no way home is shorter than the one shown, or as short and spares a sack" (seed: u32) {
  var rng = random.new(seed)
  for _ in 0..50 {
    game = random_plight(edit rng, 1)
    (way, abandoned) = read_advice(game) else continue
    var trail_state = copy game.canyon
    for dropped, address in game.canyon.carriers[ann].sacks {
      expect can_get_home(trail_state, way.size) == (dropped >= abandoned)
      trail_state.unload_sack(ann, address)
    }

    expect not can_get_home(trail_state, way.size - 1)
  }
}

// Whether ann can buy some oats, or none, take this step, and have a way home but no time for it.
fn can_end_up_late(start: Game, to: Place) -> Bool {
  var game = start
  for address in start.canyon.carriers[ann].sacks { game.run(ann, [:abandon(address)]) }
  loop {
    var after = copy game
    _ = after.play(ann, go(to)) catch _ {}
    if after.canyon.carriers[ann].place == to
        and after.canyon.way_home(ann) is some(way)
        and way.size > season_days - start.day {
      return true
    }

    if not game.buy_an_oat() { return false }
  }
}

test "nobody's own step leaves them too late to get home without a warning first" (seed: u32) {
  var rng = random.new(seed)
  for _ in 0..20 {
    game = random_plight(edit rng, rng.between(22, season_days))
    way = game.canyon.way_home(ann) else continue
    prompt = view.prompt(game, ann)
    spare_turns = season_days - game.day + 1 - way.size
    expect prompt.contains("left, and the way home takes {way.size}.") == (spare_turns < 2)
    if spare_turns < 2 { continue }

    warned_of = prompt.cut_text("if you go to ").1 else ""
    for to in game.canyon.carriers[ann].place.neighbors() {
      expect warned_of.contains(to.name) == can_end_up_late(game, to)
    }
  }
}

// The figure in the PAYS column of `look`.
fn pay_shown(game: Game, place: Place) -> Int {
  row = view.look(game, bots: Map()).cut_text("\n{place.name} ").1
    else panic("the place has no row")
  row.words().get(1)?.to_int() else panic("the row has no pay")
}

test "with any rewards, a delivery pays what look showed, and deeper places pay more" (seed: u32) {
  var rng = random.new(seed)
  rewards = random_rewards(edit rng)
  var game = Game(["p0", "p1", "p2", "p3"], rewards), paid = List<(Place, Int)>()
  while game.turn is some(seat) {
    mule = copy game.canyon.carriers[seat]
    if mule.place == :rim {
      _ = game.play(seat, :pack(rng.sample(Place.all, 3))) catch _ {}
    }

    if not mule.sacks.has(mule.place) {
      _ = game.play(seat, random_action(edit rng, mule)) catch _ {}
      continue
    }

    shown = pay_shown(game, mule.place)
    [:delivered(_, pay, is_first)] = game.play(seat, :deliver) else panic("not a delivery")
    expect pay == shown and game.canyon.carriers[seat].receipts == mule.receipts + shown
    expect pay == mule.place.pay(is_first) + rewards.at(mule.place)
    paid.push((mule.place, pay))
  }

  for (deep, more) in paid {
    for (shallow, less) in paid { expect deep.depth <= shallow.depth or more > less }
  }
}
