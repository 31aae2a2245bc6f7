import ./helpers { action_of, between, bot_score }

const ann = 11
const bob = 12
const cat = 13
const noon = MonotonicTime.distant_past() + 12h

fn started() -> Party {
  var party = Party()
  _ = party.join(ann, "ann")
  _ = party.join(bob, "bob")
  _ = party.join(cat, "cat")
  _ = party.start(noon)
  party
}

fn heard_by(client: ClientId, messages: [Message]) -> Text {
  messages.filter(message => message.to == client).map(message => message.text).join("")
}

test "a table refuses a taken name, a seventh player and a latecomer" {
  var party = Party()
  _ = party.join(0, "p0")
  expect party.join(1, "p0") fails Refused { .. }
  for client in 1..6 { _ = party.join(client, "p{client}") }
  expect party.join(6, "p6") fails Refused { .. }
  expect party.act(0, :wait, noon) fails Refused { .. }

  party = started()
  expect party.join(14, "dan") fails Refused { .. }
  expect party.start(noon) fails Refused { .. }
}

test "everyone hears a move, and only the next player is prompted" {
  var party = started()
  expect party.act(bob, :wait, noon) fails Refused { text: "It isn't your turn.\n" }
  messages = party.act(ann, :wait, noon)
  expect heard_by(ann, messages) == "ann waits.\nIt's bob's turn.\n"
  expect heard_by(cat, messages) == "ann waits.\nIt's bob's turn.\n"
  expect heard_by(bob, messages).starts_with("ann waits.\n\nDay 1 of 30: your turn, bob.\n")
}

test "those who stay keep their own mules when someone leaves" {
  var party = started()
  expect heard_by(bob, party.leave(ann, noon)).contains("your turn, bob")
  expect heard_by(cat, party.act(bob, :go(:juniper, false), noon))
    .starts_with("bob goes down to juniper")
  expect heard_by(cat, party.leave(bob, noon)) == "bob leaves the table.\n"
  expect heard_by(cat, party.leave(cat, noon)) == "cat leaves the table.\n"
  expect party.is_empty()
}

test "after the scores, a table can play again with a new leader" {
  var party = started(), messages = List<Message>()
  for turn in 0..90 { messages = party.act(ann + turn % 3, :wait, noon) }
  expect heard_by(ann, messages).contains("ann and bob and cat share the win!\n")
  expect heard_by(bob, party.start(noon)).contains("Day 1 of 30: your turn, bob.")
}

test "free actions don't buy time, and a player alone has no clock" {
  var party = started()
  _ = party.act(ann, :pack([]), noon + 119s)
  expect not party.is_overdue(noon + 119s) and party.is_overdue(noon + 120s)

  _ = party.leave(bob, noon)
  _ = party.leave(cat, noon)
  expect party.skip_turn_if_overdue(noon + 1h).is_empty()
}

// Six turns have run out, so everyone is away, and it's ann's turn on day 3.
fn all_away() -> Party {
  var party = started()
  for turn in 1..=6 { _ = party.skip_turn_if_overdue(noon + 2m * turn) }
  party
}

const day_3 = noon + 12m

test "coming back restarts no clock" {
  var party = all_away()
  expect heard_by(cat, party.hear_from(ann)) == "ann is back.\n"
  expect party.hear_from(ann).is_empty()
  expect not party.is_overdue(day_3 + 119s) and party.is_overdue(day_3 + 120s)
}

test "away players are skipped early only while someone who isn't stays at the table" {
  var party = all_away()
  _ = party.hear_from(cat)
  expect heard_by(cat, party.skip_turn_if_overdue(day_3)) == "ann waits.\nIt's bob's turn.\n"
  expect party.is_overdue(day_3)

  _ = party.leave(cat, day_3)
  expect not party.is_overdue(day_3 + 119s) and party.is_overdue(day_3 + 120s)
  _ = party.leave(ann, day_3)
  expect not party.is_overdue(day_3 + 1h)
}

test "an away player can win, and the next season begins with no turns missed" {
  var party = started(), messages = List<Message>()
  for turn in 1..=90 { messages = party.skip_turn_if_overdue(noon + 2m * turn) }
  expect heard_by(ann, messages).contains("  cat: 0 coins\nann and bob and cat share the win!\n")
  expect heard_by(ann, party.hear_from(cat)) == "cat is back.\n"

  later = noon + 4h
  expect not party.is_overdue(later)
  _ = party.start(later)
  expect not party.is_overdue(later + 119s) and party.hear_from(ann).is_empty()
  expect heard_by(ann, party.skip_turn_if_overdue(later + 2m))
    == "bob is out of time.\nbob waits.\nIt's cat's turn.\n"
}

// Plays a season for ann and bob. Each line of the script that begins with a name and ">" is typed
// by that player. The lines after it are the news that both get, or else the typist's refusal.
fn check_script(script: Str) {
  var party = Party(), heard = ""
  _ = party.join(ann, "ann")
  _ = party.join(bob, "bob")
  _ = party.start(noon)
  for line in script.lines() {
    (name, some(typed)) = line.cut('>') else continue
    action = action_of(typed)
    heard.add("{line}\n")
    messages = party.act(if name == "ann" { ann } else { bob }, action, noon) catch refusal {
      heard.add(refusal.text)
      continue
    }

    expect messages[..2].map(message => message.to) == [ann, bob]
    expect messages[0].text == messages[1].text
    heard.add(messages[0].text)
  }

  expect heard == script + "\n"
}

test "the news gives the right names, oats and coins" {
  check_script("""
    ann> pack juniper mine
    ann packs mail for juniper, mine, leaving room for 8 oats.
    ann> go juniper
    ann goes down to juniper, with 7 oats left.
    bob> pack juniper
    bob packs mail for juniper, leaving room for 10 oats.
    bob> go juniper
    bob goes down to juniper, with 9 oats left.
    ann> deliver
    ann brings the season's first mail to juniper: a receipt for 6 coins.
    bob> store 5 at 7
    bob stores 5 oats at juniper, at 7 coins an oat.
    ann> abandon mine
    ann abandons the sack for mine.
    ann> buy 3
    ann pays bob 21 coins for 3 oats at juniper, and now carries 10.
    ann> go rim
    ann climbs to rim, with 8 oats left.
    ann cashes receipts for 6 coins, and has -15.
    bob> buy 2
    bob takes back 2 oats, and now carries 6.
    bob> deliver
    bob brings mail to juniper: a receipt for 4 coins.
    """)
}

test "the news follows a carrier into danger and out of it" {
  check_script("""
    bob> wait
    It isn't your turn.
    ann> go juniper
    ann goes down to juniper, with 11 oats left.
    bob> go juniper
    bob goes down to juniper, with 11 oats left.
    ann> store 10 at 2
    ann stores 10 oats at juniper, at 2 coins an oat.
    WARNING: ann is 1 oat short, and is counting on feed at juniper.
    bob> wait
    bob waits.
    ann> go mine
    WARNING: you would be stranded at mine. If you mean it: go mine anyway
    ann> buy 1
    ann takes back 1 oat, and now carries 2.
    ann is out of danger.
    ann> rescue
    The ranger only comes for the stranded, and you have a way home.
    ann> go mine anyway
    ann goes down to mine, with 1 oat left.
    STRANDED: ann has no route home with the feed now on the trail.
    bob> wait
    bob waits.
    ann> go juniper anyway
    That takes 2 oats, and you have 1.
    ann> rescue
    The ranger tows ann to the rim, for 5 coins and any receipts.
    ann is out of danger.
    """)
}

test "each refusal says what's wrong" {
  check_script("""
    ann> store 1 at 1
    Oats are free at the rim. Leave your store further down.
    ann> go spring
    From rim you can go to: juniper, overlook.
    ann> pack mine mine
    The post office has no more mail for you to take to mine.
    ann> go juniper
    ann goes down to juniper, with 11 oats left.
    bob> go juniper
    bob goes down to juniper, with 11 oats left.
    ann> pack mine
    Mail is packed at the rim.
    ann> deliver
    You have no sack for juniper.
    ann> buy 1
    There's no store here.
    ann> buy 1 from bob
    They have no store here.
    ann> buy 1 from dan
    Nobody in this game has that name.
    ann> store 3 at 1
    ann stores 3 oats at juniper, at 1 coin an oat.
    bob> buy 4
    That store has only 3 oats.
    bob> buy 2
    There's only room for 1 on your mule. An oat weighs 1, and a sack 2.
    """)
}

test "bots move as soon as a person leaves on their turn, and anyone can dismiss them" {
  var party = Party(), messages = List<Message>()
  _ = party.join(ann, "ann")
  _ = party.seat_bot("cy", :ruthless)
  _ = party.join(bob, "bob")
  _ = party.start(noon)
  heard = heard_by(bob, party.leave(ann, noon))
  expect heard.starts_with("ann leaves the table.\nIt's cy's turn.\ncy ")
  expect heard.contains("Day 1 of 30: your turn, bob.")
  expect not party.is_overdue(noon + 1h)

  for _ in 0..30 { messages = party.act(bob, :wait, noon) }
  expect heard_by(bob, messages).contains("\n  cy (ruthless bot): ")
  expect heard_by(bob, messages).contains("Seated: bob, cy (ruthless bot). ")
  expect heard_by(bob, party.dismiss("cy")) == "cy leaves the table.\n"
}

// Ann starts a season with these fair bots and rewards.
fn started_with(bots: Str, rewards: [(Place, Reward)] = []) -> Party {
  var party = Party()
  _ = party.join(ann, "ann")
  for name in bots.words() { _ = party.seat_bot(name, :fair) }
  for (place, coins) in rewards { _ = party.set_reward(ann, place, coins) }
  _ = party.start(noon)
  party
}

// Ann waits out that season. Returns what she hears after her move on each day.
fn wait_out_season(bots: Str, rewards: [(Place, Reward)] = []) -> Map<Int, Text> {
  var party = started_with(bots, rewards), days = Map<Int, Text>()
  for day in 1..=30 { days[day] = heard_by(ann, party.act(ann, :wait, noon)) }
  days
}

test "a bot doesn't pack its rival's mail for a supply trip" {
  rewards: List<(Place, Reward)> =
    each([(:narrows, 17)], [(:narrows, 14)], [(:bottom, 19), (:narrows, 22)])
  days = wait_out_season("cy di ed flo gus", rewards)
  for name in ["cy", "gus"] {
    expect days[11].contains("{name} brings the season's first mail to bottom")
  }

  mail = between(days[17], "gus packs ", '\n')
  expect mail != between(days[17], "cy packs ", '\n') or mail.starts_with("no mail")
  for name in ["cy", "di", "ed", "flo", "gus"] { expect bot_score(days[30], name) >= 60 }
}

test "with no rewards, a lone bot makes its usual deliveries" {
  days = wait_out_season("cy")
  expect days.filter_map((day, heard) => {
    if heard.contains(" brings ") { "{between(heard, "first mail to ", ':')} {day}" } else { none }
  }) == ["bottom 11", "overlook 18", "terrace 24", "dunes 26"]

  expect days[30].contains("\n  cy (bot): 142 coins\n")
}
