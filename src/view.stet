// The screens that players are shown. Every line ends with a newline.
import unicode
import ./bot { Temper }
import ./canyon { Plan, Seat, max_load, max_price, rescue_fee, sack_weight }
import ./game { Game, season_days }
import ./news { coins, mail, oats, places }
import ./rewards { Rewards, max_reward }
import ./trail { Place, climb_oats, descent_oats }

// The bots at a table, by name.
pub type Bots = Map<Text, Temper>

const drawing = `
  depth 0           rim
                   /   \
        1    juniper   overlook
              /    \   /    \
        2  mine    spring   fort
             |     /    \    |
        3  echo  cave   terrace
              \   /       |
        4    narrows    dunes
                   \    /
        5          bottom
  `

pub const welcome = """
  OATS FOR THE CANYON
  Your mule eats from the same load that carries the mail.
  Type "join NAME" to play, "rules" to learn how, or "help" for the commands.
  No rival? Once you're seated, "bot NAME" adds one that the server plays.

  """

pub const help = """
  join NAME [TABLE]     sit down; name a table to play only with your friends
  bot NAME [ruthless]   between seasons, seat a rival that the server plays
  dismiss NAME          between seasons, remove a bot
  reward PLACE COINS    between seasons, add to a place's pay; 0 removes it
  start                 begin the season with whoever is seated, even alone
  look, map, rules      the state of play, the trail, and how to play
  leave, quit           give up your seat, or that and hang up
  On your turn, any of these:
    pack PLACE...       at the rim, choose all the sacks for your next trip
    buy N [from NAME]   buy oats here: your own first, or else the cheapest
    abandon PLACE       throw a sack away for good, to make room
  and then one of these:
    go PLACE            travel one step
    deliver             hand over the sack for this place
    store N at PRICE    leave oats here, with a price for each
    rescue              if you're stranded, have the ranger tow you home
    wait                do nothing, and eat nothing
  A place's first letter will do, as in "go j".

  """

pub fn rules() -> Text {
  """
    Have the most coins after {season_days} days. Everyone gets one turn a day.
    LOAD    A mule carries {max_load}. A sack of mail weighs {sack_weight}, and the rest is filled
            with free oats as you leave the rim.
    TRAIL   A step down eats {oats(descent_oats)}, and a step up eats {climb_oats}. One load won't get
            you to the bottom and back, so someone has to leave feed on the way.
    MAIL    You have one sack for each place, and deeper places pay more. A
            delivery earns a receipt, which becomes coins when you reach the rim.
    REWARDS Between seasons, anyone seated may put 0 to {max_reward} coins on a place below
            the rim. Every receipt there is for that much more, in later seasons
            too. A reward is refused unless deeper places would still pay more.
    STORES  Leave oats at 1 to {max_price} coins each. You take them back for nothing,
            but anyone passing may buy them first, even on credit, and pays you.
    DANGER  With no route home you're stranded. Wait for someone to leave feed,
            or lose your receipts and {coins(rescue_fee)} for a tow from the ranger.
    AWAY    With other people at the table, a turn lasts two minutes. If two of
            yours run out with no line from you in between, you're away. Your turns
            are then skipped at once, as a wait, unless every person is away. You
            keep your seat, mule, stores and score. Type anything to be back.
    BOTS    A bot plays by these rules, moves at once, and can win. A fair bot buys
            your oats only if its own can't get it home in time. A ruthless one buys
            what it likes, and strands you if that costs less than your receipts.

    """
}

pub fn map(rewards: Rewards = Rewards()) -> Text {
  var text = ""
  for row, line in drawing.lines() {
    // Places are on the even rows, with paths between them.
    if row > 0 and Place.all.first_where(place => place.depth * 2 == row) is some(level) {
      text.add("{line.pad_end(36)}pays {level.pay(false)}, or {level.pay(true)} if you're first\n")
    } else {
      text.add("{line}\n")
    }
  }

  rewarded = Place.all.filter(place => rewards.at(place) > 0)
  if rewarded.is_empty() { return text }

  text + "Rewards: {rewarded.map(place => "{place.name} +{rewards.at(place)}").join(", ")}.\n"
}

// What a carrier needs to know as their turn begins.
pub fn prompt(season: Game, seat: Seat) -> Text {
  carrier = season.canyon.carriers[seat]
  here = carrier.place
  var text = "\nDay {season.day} of {season_days}: your turn, {carrier.name}.\n"
  if here == :rim {
    waiting =
      Place.all.filter(place => place != :rim and not carrier.delivered_or_abandoned.has(place))
    text.add("  At the rim with {mail(carrier.sacks)}. Pack your sacks, and go.\n")
    sacks = if carrier.delivered_or_abandoned.is_empty() {
      "one for every place"
    } else {
      waiting.map(place => place.name).join(" ")
    }

    text.add("  Sacks: {sacks}\n")
  } else {
    text.add("  At {here.name} with {oats(carrier.oats)} and {mail(carrier.sacks)}. ")
    text.add("Room for {carrier.room()}.\n")
  }

  up = here.neighbors().filter(place => place.depth < here.depth)
  down = here.neighbors().filter(place => place.depth > here.depth)
  var paths = List<Text>()
  if not down.is_empty() { paths.push("Down: {places(down)}.") }
  if not up.is_empty() {
    paths.push("Up: {places(up)}. The climb out eats {here.oats_to_rim()}.")
  }

  text.add("  {paths.join(" ")}\n")

  stores = stores_at(season, here)
  if stores != "" { text.add("  Stores here: {stores}.\n") }
  text + warnings(season, seat)
}

fn warnings(season: Game, seat: Seat) -> Text {
  plan = season.canyon.plan_home(seat)
    else return "  You're STRANDED. Type \"wait\" and hope for feed, or \"rescue\".\n"

  var text = ""
  if season.canyon.outlook(seat) is :at_risk(short, stores) {
    text.add("  WARNING: you're {oats(short)} short, and counting on feed at {places(stores)}.\n")
    text.add(directions(season, seat, plan))
  }

  if plan.legs.is_empty() { text } else { text + time_warning(season, seat, plan.legs.size) }
}

// For a carrier below the rim.
fn directions(season: Game, seat: Seat, plan: Plan) -> Text {
  var text = "  A way home: {places(plan.places())}.\n"
  sacks = plan.sacks_to_abandon
  if sacks > 0 {
    text.add("  That way needs more room for oats. ")
    text.add("It works if you abandon {sacks.with_noun("sack", "sacks")}.\n")
  }

  // A plan buys all that fits, unless that would spoil it.
  carrier = season.canyon.carriers[seat]
  for_sale = season.canyon.feed_at(carrier.place)
  bought = plan.legs[0].bought
  if bought < min(for_sale, carrier.room() + sack_weight * sacks) {
    amount = if bought == 0 { "nothing" } else { "just {oats(bought)}" }
    text.add("  Buy {amount} here for now. You'll need the rest when you pass again.\n")
  }

  text
}

fn time_warning(season: Game, seat: Seat, steps_home: Int) -> Text {
  turns_left = season.turns_left()
  turns = turns_left.with_noun("turn", "turns")
  if turns_left <= steps_home + 1 {
    return "  WARNING: you have {turns} left, and the way home takes {steps_home}.\n"
  }

  // One step can add several to the way home, if the mule then has to go down for feed.
  too_far = season.canyon.carriers[seat].place.neighbors().filter(to => {
    season.canyon.most_steps_home_after(seat, to) is some(steps) and steps >= turns_left
  })

  if too_far.is_empty() { return "" }

  names = too_far.map(place => place.name).join(" or ")
  "  WARNING: {turns} may be too few to get home if you go to {names}.\n"
}

fn stores_at(season: Game, place: Place) -> Text {
  var offers = List<Text>()
  for owner in season.canyon.carriers {
    store = owner.store_at(place)
    if store.oats > 0 {
      offers.push("{store.oats} of {owner.name}'s at {store.price}")
    }
  }

  offers.join(", ")
}

pub fn title(name: Str, bots: Bots) -> Text {
  if bots.get(name) is some(temper) { "{name} ({temper.label})" } else { name }
}

pub fn look(season: Game, bots: Bots) -> Text {
  carriers = season.canyon.carriers
  carried = carriers.sum(carrier => carrier.oats)
  stored = carriers.sum(carrier => carrier.stores.sum(store => store.oats))
  whose_turn = if season.turn is some(seat) { "{carriers[seat].name}'s turn" } else { "over" }
  "Day {season.day} of {season_days}: {whose_turn}.\n"
    + "{carrier_table(season, bots)}\n{place_table(season)}"
    + "Oats: {season.canyon.issued} issued = {carried} carried + {stored} stored + "
    + "{season.canyon.eaten} eaten.\n"
}

fn carrier_table(season: Game, bots: Bots) -> Text {
  var rows: List<List<Text>> = [["CARRIER", "AT", "OATS", "COINS", "RECEIPTS", "OUTLOOK", "MAIL"]]
  for seat, carrier in season.canyon.carriers {
    outlook = match season.canyon.outlook(seat) {
      :safe => "safe"
      :at_risk(_, _) => "at risk"
      :stranded => "STRANDED"
    }

    rows.push([
      title(carrier.name, bots),
      carrier.place.name,
      "{carrier.oats}",
      "{carrier.coins}",
      "{carrier.receipts}",
      if season.playing.has(seat) { outlook } else { "retired" },
      places(carrier.sacks),
    ])
  }

  unicode.format_table(rows, [:left, :left, :right, :right, :right])
}

fn place_table(season: Game) -> Text {
  var rows: List<List<Text>> = [["PLACE", "DEPTH", "PAYS", "STORES"]]
  for place in Place.all {
    if place == :rim { continue }
    pay = season.pay_at(place)
    rows.push([place.name, "{place.depth}", "{pay}", stores_at(season, place)])
  }

  unicode.format_table(rows, [:left, :right, :right])
}

pub fn final_scores(season: Game, bots: Bots) -> Text {
  carriers = season.canyon.carriers
  var text = "\nSnow closes the trail, and the season is over.\n"
  for seat in season.seats().sorted_by(player => -carriers[player].coins) {
    carrier = carriers[seat]
    note = if season.playing.has(seat) { "" } else { " (left)" }
    text.add("  {title(carrier.name, bots)}{note}: {coins(carrier.coins)}")
    if carrier.receipts > 0 {
      text.add(" (receipts for {carrier.receipts} never reached the rim)")
    }

    text.add("\n")
  }

  winners = season.leaders().map(seat => carriers[seat].name)
  text + "{winners.join(" and ")} {if winners.size == 1 { "wins" } else { "share the win" }}!\n"
}
