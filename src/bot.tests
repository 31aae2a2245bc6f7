import random
import ./canyon { Canyon }
import ./game { season_days }
import ./helpers { random_rewards, type_lines }
import ./rewards { Rewards }
import ./trail { Place }

const ann = 0
const cy = 1

// Returns the season at ann's turn on that day. Each has typed their lines, and then waited. Bob
// plays only if he has any.
fn season_after(
  hers: Str,
  its: Str,
  day: Int,
  his: Str = "",
  rewards: Rewards = Rewards(),
) -> Game {
  names: List<Text> = if his == "" { ["ann", "cy"] } else { ["ann", "cy", "bob"] }
  var season = Game(names, rewards)
  var scripts = [hers, its, his].map(lines => lines.split(',').list())
  while season.day < day and season.turn is some(seat) {
    line = if scripts[seat].is_empty() { "wait" } else { scripts[seat].remove(0) }
    type_lines(edit season, line, seat)
  }

  season
}

// Ann waits each day, and this returns the news of each of cy's turns.
fn Bot.play_days(edit self, edit season: Game, days: Int) -> List<Text> {
  var reports = List<Text>()
  for _ in 0..days {
    if season.turn == ann { type_lines(edit season, "wait", ann) }
    reports.push(@take_turn(edit season, cy))
  }

  reports
}

// Ends at the bottom on day 11, with 7 oats, a receipt for 70, and 3 oats stored at the spring.
const to_the_bottom =
  "go j,go s,store 5 at 10,go j,go rim,pack b,go j,go s,buy 2,go c,go n,go b,deliver"

const is_stranded = "STRANDED: cy has no route home with the feed now on the trail.\n"

const is_towed =
  "The ranger tows cy to the rim, for 5 coins and any receipts.\ncy is out of danger.\n"

fn stranded_on(day: Int) -> Game {
  var season = season_after("go j,go s", to_the_bottom, day)
  expect type_lines(edit season, "buy 1", ann).ends_with(is_stranded)
  season
}

test "a stranded bot waits for three turns, and is towed on the fourth" {
  var bot = Bot(each(Temper.all)), season = stranded_on(each(12, 22))
  expect bot.play_days(edit season, 4) == ["cy waits.\n", "cy waits.\n", "cy waits.\n", is_towed]
  mule = season.canyon.carriers[cy]
  expect (mule.place, mule.coins, mule.receipts) == (:rim, 10 - 5, 0)
}

test "a bot calls for no tow after day 25" {
  var bot = Bot(each(Temper.all)), season = stranded_on(23)
  expect bot.play_days(edit season, 8).all(report => report == "cy waits.\n")
  expect season.turn is none
}

test "a stranded bot goes home once feed comes, and buys only what its own oats leave short" {
  var bot = Bot(each(Temper.all)), season = stranded_on(12)
  expect bot.play_days(edit season, 1) == ["cy waits.\n"]
  type_lines(edit season, "store {each(1, 5)} at 10", ann)
  reports = bot.play_days(edit season, 5)
  expect reports[3].starts_with("cy takes back 2 oats, and now carries 3.\n")
  expect reports[3].contains("cy pays ann 10 coins for 1 oat at spring, and now carries 4.\n")
  expect reports[4].ends_with("cy cashes receipts for 70 coins, and has 70.\n")
}

test "a bot that is stranded a second time waits for three turns again" {
  var bot = Bot(:fair), season = stranded_on(12)
  _ = bot.play_days(edit season, 3)
  type_lines(edit season, "store 1 at 10", ann)
  expect bot.play_days(edit season, 1)[0].starts_with("cy climbs")
  expect type_lines(edit season, "buy 1", ann).ends_with(is_stranded)
  expect bot.play_days(edit season, 4) == ["cy waits.\n", "cy waits.\n", "cy waits.\n", is_towed]
}

test "a fair bot goes down for its own oats if there's time, and else buys a rival's" {
  its = "go j,go m,store 6 at 1,go j,go rim,pack j,go j,deliver,store 8 at 1"
  (day, first_move) = each((28, "cy goes down to mine"), (29, "cy pays ann 3 coins for 1 oat"))
  var bot = Bot(:fair), season = season_after("go j,store 9 at 3", its, day)
  type_lines(edit season, "buy 8 from cy", ann)
  expect bot.play_days(edit season, 31 - day)[0].starts_with(first_move)
  expect season.canyon.carriers[cy].place == :rim
}

test "a bot abandons its shallowest sack when the way home needs the room" {
  var bot = Bot(each(Temper.all))
  hers = "go j,go s,go t,store 8 at 1"
  var season = season_after(hers, "wait,wait,pack b d n e,go j,go s,go t", 6)
  reports = bot.play_days(edit season, 3)
  expect reports[0].starts_with("cy abandons the sack for echo.\ncy pays ann 5 coins for 5 oats")
  expect season.canyon.carriers[cy].place == :rim and season.canyon.carriers[cy].sacks.size == 3
}

// Cy ends at the spring with 6 oats and no mail.
const to_the_spring = "pack m f,go j,go s,abandon m,abandon f"
const ann_is_stranded = "STRANDED: ann has no route home with the feed now on the trail.\n"

fn first_turn(temper: Temper, start: Game) -> Text {
  var bot = Bot(temper), season = start
  bot.play_days(edit season, 1)[0]
}

test "a ruthless bot strands a rival and then moves, where a fair one buys nothing" {
  season = season_after(to_the_bottom, to_the_spring, 12)
  expect first_turn(:fair, season) == "cy climbs to juniper, with 4 oats left.\n"
  expect first_turn(:ruthless, season)
    == "cy pays ann 10 coins for 1 oat at spring, and now carries 7.\n{ann_is_stranded}"
      + "cy climbs to juniper, with 5 oats left.\n"
}

test "a ruthless bot strands nobody who has left, has no receipts or is stranded already" {
  var retired = season_after(to_the_bottom, to_the_spring, 12)
  retired.retire(ann)
  season = each(
    retired,
    season_after(to_the_bottom.replace("deliver", "wait"), to_the_spring, 12),
    season_after("{to_the_bottom},store 7 at 1", "{to_the_spring},{"wait,".repeat(7)}buy 1", 13),
  )
  expect first_turn(:ruthless, season).starts_with("cy climbs")
}

test "a ruthless bot's purchase has to cost less than the receipts, and fit on its mule" {
  // Ann has a receipt for 6, and is stranded if two of her oats go.
  (price, its, is_struck) = each(
    (2, "go j,go s", true),
    (3, "go j,go s", false),
    (2, "go o,wait,go s,buy 1 from bob", false),
  )
  hers = "pack j,go j,deliver,go s,go j,go s,store 5 at {price}"
  season =
    season_after(hers, its, 9, if its.contains("bob") { "go j,go s,store 1 at 1" } else { "" })
  expect first_turn(:ruthless, season).contains(ann_is_stranded) == is_struck
}

test "a ruthless bot strands a rival in the cheapest way, and its own oats cost nothing" {
  hers = to_the_bottom.replace("store 5", "store 3")
  for (its, his, purchase) in [
    (to_the_spring, "go j,go s,store 2 at 4", "cy pays bob 4 coins for 1 oat"),
    (to_the_spring, "go j,go s,store 3 at 4", "cy pays bob 8 coins for 2 oats"),
    ("{to_the_spring},store 2 at 10", "go j,go s,store 1 at 1", "cy takes back 2 oats"),
  ] {
    report = first_turn(:ruthless, season_after(hers, its, 12, his))
    expect report.starts_with(purchase) and report.contains(ann_is_stranded)
  }
}

test "between equal costs, a ruthless bot takes the fewest oats, and then the earlier seat's" {
  // Ann has taken back two of the oats that she stored.
  (stored, its, his, purchase) = each(
    (
      4,
      to_the_spring,
      "go j,go s,store 1 at 10",
      "cy pays ann 10 coins for 1 oat at spring, and now carries 7.\n",
    ),
    (3, "{to_the_spring},store 4 at 10", "", "cy takes back 3 oats, and now carries 5.\n"),
  )
  var season = season_after(to_the_bottom.replace("store 5", "store {stored}"), its, 12, his)
  type_lines(edit season, "wait", ann)
  expect cheapest_ambushes(season, cy).size == 2
  expect first_turn(:ruthless, season).starts_with(purchase + ann_is_stranded)
}

test "a fair bot takes back its own oats though a rival is counting on them" {
  season = season_after("go j,go s,go c,go n,go b", "{to_the_spring},store 6 at 1", 6)
  expect first_turn(:fair, season)
    .starts_with("cy takes back 4 oats, and now carries 4.\n{ann_is_stranded}")
}

// Tries every series of purchases and steps that a real mule could make, once it has no mail.
fn can_get_home(start: Canyon, seat: Seat, sellers: [Seat], turns: Int) -> Bool {
  mule = start.carriers[seat]
  if mule.place == :rim { return true }
  if turns < mule.place.depth { return false }
  if mule.oats >= 2 * mule.place.depth { return true }

  var loaded = copy start
  for address in mule.sacks { loaded.unload_sack(seat, address) }
  loop {
    for to in mule.place.neighbors() {
      var after = copy loaded
      after.travel(seat, to) catch _ { continue }
      if can_get_home(after, seat, sellers, turns - 1) { return true }
    }

    owner =
      sellers.first_where(at => loaded.carriers[at].store_at(mule.place).oats > 0) else return false
    _ = loaded.buy(seat, owner, 1) catch _ { return false }
  }
}

// Mostly goes down, and delivers, stores and buys on the way. It's never refused.
fn wander(edit rng: random.Rng, edit season: Game, seat: Seat) {
  while season.turn == seat {
    mule = season.canyon.carriers[seat]
    paths = mule.place.neighbors()
    action: Action = match rng.below(12) {
      0 => :pack(rng.sample(Place.all[1..], rng.below(5)))
      1 => :buy(rng.between(1, 3), none)
      2 | 3 => :deliver
      4 | 5 => :store(rng.between(1, 5), rng.between(1, 10))
      6 => :rescue
      7 | 8 => :go(paths[paths.size - 1], rng.chance(0.3))
      else => :go(paths[rng.below(paths.size)], rng.chance(0.3))
    }

    _ = season.play(seat, action) catch _ {
      if rng.chance(0.05) { type_lines(edit season, "wait", seat) }
    }
  }
}

// Types every purchase, and returns the news of the cheapest that strand a rival who has more to
// lose.
fn cheapest_ambushes(season: Game, seat: Seat) -> List<Text> {
  carriers = season.canyon.carriers
  var found = List<(Int, Text)>()
  for seller in carriers.filter(owner => owner.store_at(carriers[seat].place).oats > 0) {
    for amount in 1..=12 {
      var after = copy season
      report = type_lines(edit after, "buy {amount} from {seller.name}", seat) catch _ { break }
      cost = carriers[seat].coins - after.canyon.carriers[seat].coins
      if carriers.any(
        rival => report.contains("STRANDED: {rival.name} ") and cost < rival.receipts
      ) {
        found.push((cost, report))
      }
    }
  }

  found.filter(ambush => found.all(other => ambush.0 <= other.0)).map(ambush => ambush.1)
}

// Plays the bot's turn, and holds it to the rules by trying what a real mule could do.
fn Bot.take_checked_turn(edit self, edit season: Game, seat: Seat) {
  before = copy season
  turns = season_days - before.day + 1
  everyone = season.seats()
  report = @take_turn(edit season, seat)
  expect (season.day, season.turn) != (before.day, before.turn)
  expect not report.contains("STRANDED: p{seat} ")
  if can_get_home(before.canyon, seat, everyone, turns) {
    expect can_get_home(season.canyon, seat, everyone, turns - 1)
  }

  if @temper == :ruthless {
    ambushes = cheapest_ambushes(before, seat)
    expect ambushes.is_empty() or ambushes.any(purchase => report.starts_with(purchase))
  }

  if @temper == :fair and can_get_home(before.canyon, seat, [seat], turns) {
    expect can_get_home(season.canyon, seat, [seat], turns - 1)
    expect not report.contains(" pays ")
  }
}

// Three others wander throughout, and the bot takes over a wanderer's mule on some day.
test "from any position, a bot stays in time, and a fair one on its own oats" (seed: u32) {
  var rng = random.new(seed), season = Game(["p0", "p1", "p2", "p3"])
  var bot = Bot(Temper.all[rng.below(2)])
  its_seat = rng.below(4)
  first_day = rng.between(1, season_days)
  while season.turn is some(seat) {
    if seat == its_seat and season.day >= first_day {
      bot.take_checked_turn(edit season, seat)
    } else {
      wander(edit rng, edit season, seat)
    }
  }
}

// The person in that seat only waits. Returns the season's end, and who delivered where and when.
fn play_season(
  person: Seat,
  take bots: List<Bot>,
  rewards: Rewards = Rewards(),
) -> (Game, List<Text>) {
  var season = Game(List.filled_by(bots.size + 1, seat => "p{seat}"), rewards)
  var deliveries: List<Text> = List.filled(bots.size, Text())
  while season.turn is some(seat) {
    if seat == person {
      type_lines(edit season, "wait", seat)
      continue
    }

    at = if seat < person { seat } else { seat - 1 }
    day = season.day
    report = bots[at].take_turn(edit season, seat)
    expect not report.contains("STRANDED") and not report.contains(" pays ")
    if report.contains(" brings ") {
      deliveries[at].add("{season.canyon.carriers[seat].place.name} {day}, ")
    }
  }

  (season, deliveries)
}

test "against a person who only waits, a bot earns at least 110 coins from either seat" {
  person = each(0, 1)
  (season, _) = play_season(person, [Bot(each(Temper.all))])
  mule = season.canyon.carriers[1 - person]
  expect mule.coins >= 110 and mule.receipts == 0
}

test "two to five fair bots earn at least 60 each, and no two deliver alike, in any order of play" {
  count = each(2..=5)
  person = each(0..=count)
  (season, deliveries) = play_season(person, List.filled(count, Bot(:fair)))
  expect Set.of(deliveries).size == count
  for seat, mule in season.canyon.carriers {
    expect seat == person or (mule.coins >= 60 and mule.receipts == 0)
  }
}

test "a bot whose feed is bought before it sets out stocks up again" {
  var bot = Bot(:fair), season = Game(["ann", "cy"])
  for line in ["go o", "go f", "store 6 at 1"] {
    type_lines(edit season, line, ann)
    _ = bot.take_turn(edit season, cy)
  }

  type_lines(edit season, "buy 6 from cy", ann)
  expect not bot.play_days(edit season, 27).any(report => report.contains(" pays "))
  expect season.canyon.carriers[cy].coins >= 60 + 70
}

test "a ruthless bot buys cheap feed to spare itself a supply trip, and a fair one doesn't" {
  temper = each(Temper.all)
  var bot = Bot(temper), season = season_after("go o,go f,store 6 at 1", "wait", 4)
  report = bot.play_days(edit season, 11).join("")
  expect report.contains("cy pays ann") == (temper == :ruthless)
  expect season.canyon.carriers[cy].coins == if temper == :ruthless { 70 - 5 } else { 0 }
}

// A person who buys and stores at random, among the bots' stores, spoils many of their trips.
test "at a table of any bots, none is stranded or late but by a rival's purchase" (seed: u32) {
  var rng = random.new(seed)
  names = List.filled_by(rng.between(2, 6), seat => "p{seat}")
  var season = Game(names)
  var bots = names.map(_ => if rng.chance(0.3) { none } else { Bot(Temper.all[rng.below(2)]) })
  while season.turn is some(seat) {
    if edit bots[seat] is some(bot) {
      bot.take_checked_turn(edit season, seat)
    } else {
      _ = season.play(seat, :buy(rng.between(1, 2), none)) catch _ {}
      wander(edit rng, edit season, seat)
    }
  }
}

test "a bot begins a season afresh, however its last one ended" {
  var bot = Bot(each(Temper.all)), season = stranded_on(23)
  _ = bot.play_days(edit season, 8)
  var next = Game(["ann", "cy"])
  _ = bot.play_days(edit next, 30)
  expect next.canyon.carriers[cy].coins >= 110
}

fn rewards_of(wanted: [(Place, Int)]) -> Rewards {
  var rewards = Rewards()
  for (place, coins) in wanted { rewards.set(place, coins) }
  rewards
}

test "rewards draw a bot to a place that it would otherwise pass over" {
  bots = List.filled(1, Bot(each(Temper.all)))
  (_, plain) = play_season(ann, bots)
  for (goal, rewards) in [
    ("narrows", rewards_of([(:bottom, 30), (:narrows, 30)])),
    ("echo", rewards_of([(:bottom, 30), (:narrows, 30), (:dunes, 30), (:echo, 30)])),
  ] {
    (_, drawn) = play_season(ann, bots, rewards)
    expect drawn[0].contains(goal) and not plain[0].contains(goal)
  }
}

test "two bots that both began at the bottom don't then chase a reward in step" {
  rewards = rewards_of([(:narrows, 17), (:dunes, 15), (:cave, 24), (:fort, 4)])
  (_, deliveries) = play_season(each(0..=5), List.filled(5, Bot(:fair)), rewards)
  expect Set.of(deliveries).size == 5
}

test "with any rewards, bots earn what they should, and no two deliver alike" (seed: u32) {
  var rng = random.new(seed)
  count = rng.between(1, 5)
  person = rng.between(0, count)
  (season, deliveries) =
    play_season(person, List.filled(count, Bot(:fair)), random_rewards(edit rng))
  expect Set.of(deliveries).size == count
  for seat, mule in season.canyon.carriers {
    expect seat == person
      or (mule.coins >= (if count == 1 { 110 } else { 60 }) and mule.receipts == 0)
  }
}

const first_goals: List<Place> = [:bottom, :bottom, :narrows, :dunes, :dunes, :bottom]

test "with any rewards, no bot past its first goal packs the mail of one that has delivered alike" (
  seed: u32,
) {
  var rng = random.new(seed)
  rewards = random_rewards(edit rng)
  var season = Game(List.filled_by(6, seat => "p{seat}"), rewards)
  var bots = first_goals.map(_ => Bot(Temper.all[rng.below(2)]))
  var delivered = first_goals.map(_ => Set<Place>())
  while season.turn is some(seat) {
    report = bots[seat].take_turn(edit season, seat)
    mule = season.canyon.carriers[seat]
    if report.contains(" brings ") { delivered[seat].add(mule.place) }
    if rewards == Rewards() or not delivered[seat].has(first_goals[seat]) { continue }
    if not report.contains(" packs mail ") { continue }
    for rival, other in season.canyon.carriers {
      expect rival == seat
        or delivered[rival] != delivered[seat]
        or Set.of(other.sacks) != Set.of(mule.sacks)
    }
  }
}

// Ann and cy are back at the rim from the bottom. Each may also have delivered to juniper and
// overlook, and they've made the same deliveries, but in any order.
fn after_same_deliveries(edit rng: random.Rng, rewards: Rewards) -> Game {
  short = rng.sample(["j", "o"], rng.below(3)).map(to => "pack {to},go {to},deliver,go rim")
  var trips = short + ["{to_the_bottom},go d,go t,go s,buy 3,go o,go rim"]
  hers = trips.join(",")
  rng.shuffle(edit trips)
  season_after(hers, trips.join(","), 17 + 3 * short.size, rewards: rewards)
}

// Ann packs these sacks and waits, or else leaves. Returns those that cy then sets out with.
fn packed_after(start: Game, sacks: [Place], temper: Temper, leaves: Bool = false) -> List<Place> {
  var season = start, bot = Bot(temper)
  _ = season.play(ann, :pack(sacks))
  if leaves { season.retire(ann) }
  _ = bot.play_days(edit season, 1)
  season.canyon.carriers[cy].sacks
}

test "a person who has delivered alike and packs a bot's mail first makes it pack something else" (
  seed: u32,
) {
  var rng = random.new(seed)
  rewards = random_rewards(edit rng)
  temper = Temper.all[rng.below(2)]
  var season = after_same_deliveries(edit rng, rewards)

  // No trip takes three sacks, so this is the bot's free choice. Empty hands don't sway it either.
  var wanted = packed_after(season, [:mine, :spring, :fort], temper)
  expect packed_after(season, [], temper) == wanted

  // Abandoning a sack isn't a delivery.
  if rng.chance(0.3) and not wanted.has(:echo) { type_lines(edit season, "pack e,abandon e", ann) }
  rng.shuffle(edit wanted)
  packed = packed_after(season, wanted, temper, leaves: rng.chance(0.2))
  expect (Set.of(packed) == Set.of(wanted)) == (wanted.is_empty() or rewards == Rewards())
}
