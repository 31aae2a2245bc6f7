// Which trips bots choose, and what those earn.
import random
import ./bot { Bot, Temper, ann, cy, play_days, season_after, to_the_bottom }
import ./helpers { random_rewards, type_lines }

const first_goals: List<Place> = [:bottom, :bottom, :narrows, :dunes, :dunes, :bottom]

fn rewards_of(wanted: [(Place, Int)]) -> Rewards {
  var rewards = Rewards()
  for (place, coins) in wanted { rewards.set(place, coins) }
  rewards
}

// The person in that seat only waits. Returns the season's end, and who delivered where and when.
fn play_season(
  person: Seat,
  take bots: List<Bot>,
  rewards: Rewards = Rewards(),
) -> (Game, List<Text>) {
  var season = Game(List.filled_by(bots.size + 1, seat => "p{seat}"), rewards)
  var deliveries: List<Text> = List.filled(bots.size, Text())
  while season.turn is some(seat) {
    if seat == person {
      type_lines(edit season, "wait", seat)
      continue
    }

    at = if seat < person { seat } else { seat - 1 }
    day = season.day
    report = bots[at].take_turn(edit season, seat)
    expect not report.contains("STRANDED") and not report.contains(" pays ")
    if report.contains(" brings ") {
      deliveries[at].add("{season.canyon.carriers[seat].place.name} {day}, ")
    }
  }

  (season, deliveries)
}

// Ann and cy are back at the rim from the bottom. Each may also have delivered to juniper and
// overlook, and they've made the same deliveries, but in any order.
fn after_same_deliveries(edit rng: random.Rng, rewards: Rewards) -> Game {
  short = rng.sample(["j", "o"], rng.below(3)).map(to => "pack {to},go {to},deliver,go rim")
  var trips = short + ["{to_the_bottom},go d,go t,go s,buy 3,go o,go rim"]
  hers = trips.join(",")
  rng.shuffle(edit trips)
  season_after(hers, trips.join(","), 17 + 3 * short.size, rewards: rewards)
}

// Ann packs these sacks and waits, or else leaves. Returns those that cy then sets out with.
fn packed_after(start: Game, sacks: [Place], temper: Temper, leaves: Bool = false) -> List<Place> {
  var season = start, bot = Bot(temper)
  _ = season.play(ann, :pack(sacks))
  if leaves { season.retire(ann) }
  _ = play_days(edit bot, edit season, 1)
  season.canyon.carriers[cy].sacks
}

test "against a person who only waits, a bot earns at least 110 coins from either seat" {
  person = each(0, 1)
  (season, _) = play_season(person, [Bot(each(Temper.all))])
  mule = season.canyon.carriers[1 - person]
  expect mule.coins >= 110 and mule.receipts == 0
}

test "two to five fair bots earn at least 60 each, and no two deliver alike, in any order of play" {
  count = each(2..=5)
  person = each(0..=count)
  (season, deliveries) = play_season(person, List.filled(count, Bot(:fair)))
  expect Set.of(deliveries).size == count
  for seat, mule in season.canyon.carriers {
    expect seat == person or (mule.coins >= 60 and mule.receipts == 0)
  }
}

test "a bot whose feed is bought before it sets out stocks up again" {
  var bot = Bot(:fair), season = Game(["ann", "cy"], Rewards())
  for line in ["go o", "go f", "store 6 at 1"] {
    type_lines(edit season, line, ann)
    _ = bot.take_turn(edit season, cy)
  }

  type_lines(edit season, "buy 6 from cy", ann)
  expect not play_days(edit bot, edit season, 27).any(report => report.contains(" pays "))
  expect season.canyon.carriers[cy].coins >= 60 + 70
}

test "a ruthless bot buys cheap feed to spare itself a supply trip, and a fair one doesn't" {
  temper = each(Temper.all)
  var bot = Bot(temper), season = season_after("go o,go f,store 6 at 1", "wait", 4)
  report = play_days(edit bot, edit season, 11).join("")
  expect report.contains("cy pays ann") == (temper == :ruthless)
  expect season.canyon.carriers[cy].coins == if temper == :ruthless { 70 - 5 } else { 0 }
}

test "rewards draw a bot to a place that it would otherwise pass over" {
  bots = List.filled(1, Bot(each(Temper.all)))
  (_, plain) = play_season(ann, bots)
  for (goal, rewards) in [
    ("narrows", rewards_of([(:bottom, 30), (:narrows, 30)])),
    ("echo", rewards_of([(:bottom, 30), (:narrows, 30), (:dunes, 30), (:echo, 30)])),
  ] {
    (_, drawn) = play_season(ann, bots, rewards)
    expect drawn[0].contains(goal) and not plain[0].contains(goal)
  }
}

test "two bots that both began at the bottom don't then chase a reward in step" {
  rewards = rewards_of([(:narrows, 17), (:dunes, 15), (:cave, 24), (:fort, 4)])
  (_, deliveries) = play_season(each(0..=5), List.filled(5, Bot(:fair)), rewards)
  expect Set.of(deliveries).size == 5
}

test "with any rewards, bots earn what they should, and no two deliver alike" (seed: u32) {
  var rng = random.new(seed)
  count = rng.between(1, 5)
  person = rng.between(0, count)
  (season, deliveries) =
    play_season(person, List.filled(count, Bot(:fair)), random_rewards(edit rng))
  expect Set.of(deliveries).size == count
  for seat, mule in season.canyon.carriers {
    expect seat == person
      or (mule.coins >= (if count == 1 { 110 } else { 60 }) and mule.receipts == 0)
  }
}

test "with any rewards, no bot past its first goal packs the mail of one that has delivered alike" (
  seed: u32,
) {
  var rng = random.new(seed)
  rewards = random_rewards(edit rng)
  var season = Game(List.filled_by(6, seat => "p{seat}"), rewards)
  var bots = first_goals.map(_ => Bot(Temper.all[rng.below(2)]))
  var delivered = first_goals.map(_ => Set<Place>())
  while season.turn is some(seat) {
    report = bots[seat].take_turn(edit season, seat)
    mule = season.canyon.carriers[seat]
    if report.contains(" brings ") { delivered[seat].add(mule.place) }
    if rewards == Rewards() or not delivered[seat].has(first_goals[seat]) { continue }
    if not report.contains(" packs mail ") { continue }
    for rival, other in season.canyon.carriers {
      expect rival == seat
        or delivered[rival] != delivered[seat]
        or Set.of(other.sacks) != Set.of(mule.sacks)
    }
  }
}

test "a person who has delivered alike and packs a bot's mail first makes it pack something else" (
  seed: u32,
) {
  var rng = random.new(seed)
  rewards = random_rewards(edit rng)
  temper = Temper.all[rng.below(2)]
  var season = after_same_deliveries(edit rng, rewards)

  // No trip takes three sacks, so this is the bot's free choice. Empty hands don't sway it either.
  var wanted = packed_after(season, [:mine, :spring, :fort], temper)
  expect packed_after(season, [], temper) == wanted

  // Abandoning a sack isn't a delivery.
  if rng.chance(0.3) and not wanted.has(:echo) { type_lines(edit season, "pack e,abandon e", ann) }
  rng.shuffle(edit wanted)
  packed = packed_after(season, wanted, temper, leaves: rng.chance(0.2))
  expect (Set.of(packed) == Set.of(wanted)) == (wanted.is_empty() or rewards == Rewards())
}
