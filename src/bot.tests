import random
import ./canyon { Canyon }
import ./game { season_days }
import ./helpers { random_rewards, type_lines }
import ./rewards { Rewards }
import ./trail { Place }

pub const ann = 0
pub const cy = 1

// Returns the season at ann's turn on that day. Each has typed their lines, and then waited. Bob
// plays only if he has any.
pub fn season_after(
  hers: Str,
  its: Str,
  day: Int,
  his: Str = "",
  rewards: Rewards = Rewards(),
) -> Game {
  names: List<Text> = if his == "" { ["ann", "cy"] } else { ["ann", "cy", "bob"] }
  var season = Game(names, rewards)
  var scripts = [hers, its, his].map(lines => lines.split(',').list())
  while season.day < day and season.turn is some(seat) {
    line = if scripts[seat].is_empty() { "wait" } else { scripts[seat].remove(0) }
    type_lines(edit season, line, seat)
  }

  season
}

// Ann waits each day, and this returns the news of each of cy's turns.
pub fn play_days(edit bot: Bot, edit season: Game, days: Int) -> List<Text> {
  var reports = List<Text>()
  for _ in 0..days {
    if season.turn == ann { type_lines(edit season, "wait", ann) }
    reports.push(bot.take_turn(edit season, cy))
  }

  reports
}

// Ends at the bottom on day 11, with 7 oats, a receipt for 70, and 3 oats stored at the spring.
pub const to_the_bottom =
  "go j,go s,store 5 at 10,go j,go rim,pack b,go j,go s,buy 2,go c,go n,go b,deliver"

const is_stranded = "STRANDED: cy has no route home with the feed now on the trail.\n"

const is_towed =
  "The ranger tows cy to the rim, for 5 coins and any receipts.\ncy is out of danger.\n"

fn stranded_on(day: Int) -> Game {
  var season = season_after("go j,go s", to_the_bottom, day)
  expect type_lines(edit season, "buy 1", ann).ends_with(is_stranded)
  season
}

// Cy ends at the spring with 6 oats and no mail.
const to_the_spring = "pack m f,go j,go s,abandon m,abandon f"
const ann_is_stranded = "STRANDED: ann has no route home with the feed now on the trail.\n"

fn first_turn(temper: Temper, start: Game) -> Text {
  var bot = Bot(temper), season = start
  play_days(edit bot, edit season, 1)[0]
}

// Tries every series of purchases and steps that a real mule could make, once it has no mail.
fn can_get_home(start: Canyon, seat: Seat, sellers: [Seat], turns: Int) -> Bool {
  mule = start.carriers[seat]
  if mule.place == :rim { return true }
  if turns < mule.place.depth { return false }
  if mule.oats >= 2 * mule.place.depth { return true }

  var loaded = copy start
  for address in mule.sacks { loaded.unload_sack(seat, address) }
  loop {
    for to in mule.place.neighbors() {
      var after = copy loaded
      after.travel(seat, to) catch _ { continue }
      if can_get_home(after, seat, sellers, turns - 1) { return true }
    }

    owner =
      sellers.first_where(at => loaded.carriers[at].store_at(mule.place).oats > 0) else return false
    _ = loaded.buy(seat, owner, 1) catch _ { return false }
  }
}

// Mostly goes down, and delivers, stores and buys on the way. It's never refused.
fn wander(edit rng: random.Rng, edit season: Game, seat: Seat) {
  while season.turn == seat {
    mule = season.canyon.carriers[seat]
    paths = mule.place.neighbors()
    action: Action = match rng.below(12) {
      0 => :pack(rng.sample(Place.all[1..], rng.below(5)))
      1 => :buy(rng.between(1, 3), none)
      2 | 3 => :deliver
      4 | 5 => :store(rng.between(1, 5), rng.between(1, 10))
      6 => :rescue
      7 | 8 => :go(paths[paths.size - 1], rng.chance(0.3))
      else => :go(paths[rng.below(paths.size)], rng.chance(0.3))
    }

    _ = season.play(seat, action) catch _ {
      if rng.chance(0.05) { type_lines(edit season, "wait", seat) }
    }
  }
}

// Types every purchase, and returns the news of the cheapest that strand a rival who has more to
// lose.
fn cheapest_ambushes(season: Game, seat: Seat) -> List<Text> {
  carriers = season.canyon.carriers
  var found = List<(Int, Text)>()
  for seller in carriers.filter(owner => owner.store_at(carriers[seat].place).oats > 0) {
    for amount in 1..=12 {
      var after = copy season
      report = type_lines(edit after, "buy {amount} from {seller.name}", seat) catch _ { break }
      cost = carriers[seat].coins - after.canyon.carriers[seat].coins
      if carriers.any(
        rival => report.contains("STRANDED: {rival.name} ") and cost < rival.receipts
      ) {
        found.push((cost, report))
      }
    }
  }

  found.filter(ambush => found.all(other => ambush.0 <= other.0)).map(ambush => ambush.1)
}

// Plays the bot's turn, and holds it to the rules by trying what a real mule could do.
fn Bot.take_checked_turn(edit self, edit season: Game, seat: Seat) {
  before = copy season
  turns = season_days - before.day + 1
  everyone = season.seats()
  report = @take_turn(edit season, seat)
  expect (season.day, season.turn) != (before.day, before.turn)
  expect not report.contains("STRANDED: p{seat} ")
  if can_get_home(before.canyon, seat, everyone, turns) {
    expect can_get_home(season.canyon, seat, everyone, turns - 1)
  }

  if @temper == :ruthless {
    ambushes = cheapest_ambushes(before, seat)
    expect ambushes.is_empty() or ambushes.any(purchase => report.starts_with(purchase))
  }

  if @temper == :fair and can_get_home(before.canyon, seat, [seat], turns) {
    expect can_get_home(season.canyon, seat, [seat], turns - 1)
    expect not report.contains(" pays ")
  }
}

test "a stranded bot waits for three turns, and is towed on the fourth" {
  var bot = Bot(each(Temper.all)), season = stranded_on(each(12, 22))
  expect play_days(edit bot, edit season, 4)
    == ["cy waits.\n", "cy waits.\n", "cy waits.\n", is_towed]
  mule = season.canyon.carriers[cy]
  expect (mule.place, mule.coins, mule.receipts) == (:rim, 10 - 5, 0)
}

test "a bot calls for no tow after day 25" {
  var bot = Bot(each(Temper.all)), season = stranded_on(23)
  expect play_days(edit bot, edit season, 8).all(report => report == "cy waits.\n")
  expect season.turn is none
}

test "a stranded bot goes home once feed comes, and buys only what its own oats leave short" {
  var bot = Bot(each(Temper.all)), season = stranded_on(12)
  expect play_days(edit bot, edit season, 1) == ["cy waits.\n"]
  type_lines(edit season, "store {each(1, 5)} at 10", ann)
  reports = play_days(edit bot, edit season, 5)
  expect reports[3].starts_with("cy takes back 2 oats, and now carries 3.\n")
  expect reports[3].contains("cy pays ann 10 coins for 1 oat at spring, and now carries 4.\n")
  expect reports[4].ends_with("cy cashes receipts for 70 coins, and has 70.\n")
}

test "a bot that is stranded a second time waits for three turns again" {
  var bot = Bot(:fair), season = stranded_on(12)
  _ = play_days(edit bot, edit season, 3)
  type_lines(edit season, "store 1 at 10", ann)
  expect play_days(edit bot, edit season, 1)[0].starts_with("cy climbs")
  expect type_lines(edit season, "buy 1", ann).ends_with(is_stranded)
  expect play_days(edit bot, edit season, 4)
    == ["cy waits.\n", "cy waits.\n", "cy waits.\n", is_towed]
}

test "a bot begins a season afresh, however its last one ended" {
  var bot = Bot(each(Temper.all)), season = stranded_on(23)
  _ = play_days(edit bot, edit season, 8)
  var next = Game(["ann", "cy"], Rewards())
  _ = play_days(edit bot, edit next, 30)
  expect next.canyon.carriers[cy].coins >= 110
}

test "a fair bot goes down for its own oats if there's time, and else buys a rival's" {
  its = "go j,go m,store 6 at 1,go j,go rim,pack j,go j,deliver,store 8 at 1"
  (day, first_move) = each((28, "cy goes down to mine"), (29, "cy pays ann 3 coins for 1 oat"))
  var bot = Bot(:fair), season = season_after("go j,store 9 at 3", its, day)
  type_lines(edit season, "buy 8 from cy", ann)
  expect play_days(edit bot, edit season, 31 - day)[0].starts_with(first_move)
  expect season.canyon.carriers[cy].place == :rim
}

test "a bot abandons its shallowest sack when the way home needs the room" {
  var bot = Bot(each(Temper.all))
  hers = "go j,go s,go t,store 8 at 1"
  var season = season_after(hers, "wait,wait,pack b d n e,go j,go s,go t", 6)
  reports = play_days(edit bot, edit season, 3)
  expect reports[0].starts_with("cy abandons the sack for echo.\ncy pays ann 5 coins for 5 oats")
  expect season.canyon.carriers[cy].place == :rim and season.canyon.carriers[cy].sacks.size == 3
}

test "a ruthless bot strands a rival and then moves, where a fair one buys nothing" {
  season = season_after(to_the_bottom, to_the_spring, 12)
  expect first_turn(:fair, season) == "cy climbs to juniper, with 4 oats left.\n"
  expect first_turn(:ruthless, season)
    == "cy pays ann 10 coins for 1 oat at spring, and now carries 7.\n{ann_is_stranded}"
      + "cy climbs to juniper, with 5 oats left.\n"
}

test "a ruthless bot strands nobody who has left, has no receipts or is stranded already" {
  var retired = season_after(to_the_bottom, to_the_spring, 12)
  retired.retire(ann)
  season = each(
    retired,
    season_after(to_the_bottom.replace("deliver", "wait"), to_the_spring, 12),
    season_after("{to_the_bottom},store 7 at 1", "{to_the_spring},{"wait,".repeat(7)}buy 1", 13),
  )
  expect first_turn(:ruthless, season).starts_with("cy climbs")
}

test "a ruthless bot's purchase has to cost less than the receipts, and fit on its mule" {
  // Ann has a receipt for 6, and is stranded if two of her oats go.
  (price, its, is_struck) = each(
    (2, "go j,go s", true),
    (3, "go j,go s", false),
    (2, "go o,wait,go s,buy 1 from bob", false),
  )
  hers = "pack j,go j,deliver,go s,go j,go s,store 5 at {price}"
  season =
    season_after(hers, its, 9, if its.contains("bob") { "go j,go s,store 1 at 1" } else { "" })
  expect first_turn(:ruthless, season).contains(ann_is_stranded) == is_struck
}

test "a ruthless bot strands a rival in the cheapest way, and its own oats cost nothing" {
  hers = to_the_bottom.replace("store 5", "store 3")
  for (its, his, purchase) in [
    (to_the_spring, "go j,go s,store 2 at 4", "cy pays bob 4 coins for 1 oat"),
    (to_the_spring, "go j,go s,store 3 at 4", "cy pays bob 8 coins for 2 oats"),
    ("{to_the_spring},store 2 at 10", "go j,go s,store 1 at 1", "cy takes back 2 oats"),
  ] {
    report = first_turn(:ruthless, season_after(hers, its, 12, his))
    expect report.starts_with(purchase) and report.contains(ann_is_stranded)
  }
}

test "between equal costs, a ruthless bot takes the fewest oats, and then the earlier seat's" {
  // Ann has taken back two of the oats that she stored.
  (stored, its, his, purchase) = each(
    (
      4,
      to_the_spring,
      "go j,go s,store 1 at 10",
      "cy pays ann 10 coins for 1 oat at spring, and now carries 7.\n",
    ),
    (3, "{to_the_spring},store 4 at 10", "", "cy takes back 3 oats, and now carries 5.\n"),
  )
  var season = season_after(to_the_bottom.replace("store 5", "store {stored}"), its, 12, his)
  type_lines(edit season, "wait", ann)
  expect cheapest_ambushes(season, cy).size == 2
  expect first_turn(:ruthless, season).starts_with(purchase + ann_is_stranded)
}

test "a fair bot takes back its own oats though a rival is counting on them" {
  season = season_after("go j,go s,go c,go n,go b", "{to_the_spring},store 6 at 1", 6)
  expect first_turn(:fair, season)
    .starts_with("cy takes back 4 oats, and now carries 4.\n{ann_is_stranded}")
}

// Three others wander throughout, and the bot takes over a wanderer's mule on some day.
test "from any position, a bot stays in time, and a fair one on its own oats" (seed: u32) {
  var rng = random.new(seed), season = Game(["p0", "p1", "p2", "p3"], Rewards())
  var bot = Bot(Temper.all[rng.below(2)])
  its_seat = rng.below(4)
  first_day = rng.between(1, season_days)
  while season.turn is some(seat) {
    if seat == its_seat and season.day >= first_day {
      bot.take_checked_turn(edit season, seat)
    } else {
      wander(edit rng, edit season, seat)
    }
  }
}

// A person who buys and stores at random, among the bots' stores, spoils many of their trips.
test "at a table of any bots, none is stranded or late but by a rival's purchase" (seed: u32) {
  var rng = random.new(seed)
  names = List.filled_by(rng.between(2, 6), seat => "p{seat}")
  var season = Game(names, Rewards())
  var bots = names.map(_ => if rng.chance(0.3) { none } else { Bot(Temper.all[rng.below(2)]) })
  while season.turn is some(seat) {
    if edit bots[seat] is some(bot) {
      bot.take_checked_turn(edit season, seat)
    } else {
      _ = season.play(seat, :buy(rng.between(1, 2), none)) catch _ {}
      wander(edit rng, edit season, seat)
    }
  }
}
