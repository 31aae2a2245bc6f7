import ./command
import ./helpers { between, bot_score }

pub const ann = 11
pub const bob = 12
const cat = 13
pub const noon = MonotonicTime.distant_past() + 12h

pub fn client_named(name: Str) -> ClientId {
  match name {
    "ann" => ann
    "bob" => bob
    "cat" => cat
    else => panic("nobody has that name")
  }
}

// Sets up a table by lines that are separated by commas, and starts its season at noon.
pub fn started(setup: Str = "join ann,join bob,join cat") -> Party {
  var party = Party()
  for line in setup.split(',') {
    _ = match command.parse(line) {
      :join(name, _) => party.join(client_named(name), name)
      :bot(name, temper) => party.seat_bot(name, temper)
      :reward(place, coins) => party.set_reward(ann, place, coins)
      else => panic("that doesn't set up a table")
    }
  }

  _ = party.start(noon)
  party
}

pub fn heard_by(client: ClientId, messages: [Message]) -> Text {
  messages.filter(message => message.to == client).map(message => message.text).join("")
}

// Six turns have run out, so everyone is away, and it's ann's turn on day 3.
fn all_away() -> Party {
  var party = started()
  for turn in 1..=6 { _ = party.skip_turn_if_overdue(noon + 2m * turn) }
  party
}

const day_3 = noon + 12m

// Ann sets up a table and waits out its season. Returns what she hears after her move on each day.
fn wait_out_season(setup: Str) -> Map<Int, Text> {
  var party = started("join ann,{setup}"), days = Map<Int, Text>()
  for day in 1..=30 { days[day] = heard_by(ann, party.act(ann, :wait, noon)) }
  days
}

test "a table refuses a taken name, a seventh player and a latecomer" {
  var party = Party()
  _ = party.join(0, "p0")
  expect party.join(1, "p0") fails Refused { .. }
  for client in 1..6 { _ = party.join(client, "p{client}") }
  expect party.join(6, "p6") fails Refused { .. }
  expect party.act(0, :wait, noon) fails Refused { .. }

  party = started()
  expect party.join(14, "dan") fails Refused { .. }
  expect party.start(noon) fails Refused { .. }
}

test "everyone hears a move, and only the next player is prompted" {
  var party = started()
  expect party.act(bob, :wait, noon) fails Refused { text: "It isn't your turn.\n" }
  messages = party.act(ann, :wait, noon)
  expect heard_by(ann, messages) == "ann waits.\nIt's bob's turn.\n"
  expect heard_by(cat, messages) == "ann waits.\nIt's bob's turn.\n"
  expect heard_by(bob, messages).starts_with("ann waits.\n\nDay 1 of 30: your turn, bob.\n")
}

test "those who stay keep their own mules when someone leaves" {
  var party = started()
  expect heard_by(bob, party.leave(ann, noon)).contains("your turn, bob")
  expect heard_by(cat, party.act(bob, :go(:juniper, false), noon))
    .starts_with("bob goes down to juniper")
  expect heard_by(cat, party.leave(bob, noon)) == "bob leaves the table.\n"
  expect heard_by(cat, party.leave(cat, noon)) == "cat leaves the table.\n"
  expect party.is_empty()
}

test "after the scores, a table can play again with a new leader" {
  var party = started(), messages = List<Message>()
  for turn in 0..90 { messages = party.act(ann + turn % 3, :wait, noon) }
  expect heard_by(ann, messages).contains("ann and bob and cat share the win!\n")
  expect heard_by(bob, party.start(noon)).contains("Day 1 of 30: your turn, bob.")
}

test "free actions don't buy time, and a player alone has no clock" {
  var party = started()
  _ = party.act(ann, :pack([]), noon + 119s)
  expect not party.is_overdue(noon + 119s) and party.is_overdue(noon + 120s)

  _ = party.leave(bob, noon)
  _ = party.leave(cat, noon)
  expect party.skip_turn_if_overdue(noon + 1h).is_empty()
}

test "coming back restarts no clock" {
  var party = all_away()
  expect heard_by(cat, party.hear_from(ann)) == "ann is back.\n"
  expect party.hear_from(ann).is_empty()
  expect not party.is_overdue(day_3 + 119s) and party.is_overdue(day_3 + 120s)
}

test "away players are skipped early only while someone who isn't stays at the table" {
  var party = all_away()
  _ = party.hear_from(cat)
  expect heard_by(cat, party.skip_turn_if_overdue(day_3)) == "ann waits.\nIt's bob's turn.\n"
  expect party.is_overdue(day_3)

  _ = party.leave(cat, day_3)
  expect not party.is_overdue(day_3 + 119s) and party.is_overdue(day_3 + 120s)
  _ = party.leave(ann, day_3)
  expect not party.is_overdue(day_3 + 1h)
}

test "an away player can win, and the next season begins with no turns missed" {
  var party = started(), messages = List<Message>()
  for turn in 1..=90 { messages = party.skip_turn_if_overdue(noon + 2m * turn) }
  expect heard_by(ann, messages).contains("  cat: 0 coins\nann and bob and cat share the win!\n")
  expect heard_by(ann, party.hear_from(cat)) == "cat is back.\n"

  later = noon + 4h
  expect not party.is_overdue(later)
  _ = party.start(later)
  expect not party.is_overdue(later + 119s) and party.hear_from(ann).is_empty()
  expect heard_by(ann, party.skip_turn_if_overdue(later + 2m))
    == "bob is out of time.\nbob waits.\nIt's cat's turn.\n"
}

test "bots move as soon as a person leaves on their turn, and anyone can dismiss them" {
  var party = started("join ann,bot cy ruthless,join bob"), messages = List<Message>()
  heard = heard_by(bob, party.leave(ann, noon))
  expect heard.starts_with("ann leaves the table.\nIt's cy's turn.\ncy ")
  expect heard.contains("Day 1 of 30: your turn, bob.")
  expect not party.is_overdue(noon + 1h)

  for _ in 0..30 { messages = party.act(bob, :wait, noon) }
  expect heard_by(bob, messages).contains("\n  cy (ruthless bot): ")
  expect heard_by(bob, messages).contains("Seated: bob, cy (ruthless bot). ")
  expect heard_by(bob, party.dismiss("cy")) == "cy leaves the table.\n"
}

test "a bot doesn't pack its rival's mail for a supply trip" {
  rewards = each("reward narrows 17", "reward narrows 14", "reward bottom 19,reward narrows 22")
  days = wait_out_season("bot cy,bot di,bot ed,bot flo,bot gus,{rewards}")
  for name in ["cy", "gus"] {
    expect days[11].contains("{name} brings the season's first mail to bottom")
  }

  mail = between(days[17], "gus packs ", '\n')
  expect mail != between(days[17], "cy packs ", '\n') or mail.starts_with("no mail")
  for name in ["cy", "di", "ed", "flo", "gus"] { expect bot_score(days[30], name) >= 60 }
}

test "with no rewards, a lone bot makes its usual deliveries" {
  days = wait_out_season("bot cy")
  expect days.filter_map((day, heard) => {
    if heard.contains(" brings ") { "{between(heard, "first mail to ", ':')} {day}" } else { none }
  }) == ["bottom 11", "overlook 18", "terrace 24", "dunes 26"]

  expect days[30].contains("\n  cy (bot): 142 coins\n")
}
