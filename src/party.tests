const ann = 11
const bob = 12
const cat = 13
const noon = MonotonicTime.distant_past() + 12h

fn started() -> Party {
  var party = Party()
  _ = party.join(ann, "ann")
  _ = party.join(bob, "bob")
  _ = party.join(cat, "cat")
  _ = party.start(noon)
  party
}

fn heard_by(client: ClientId, messages: [Message]) -> Text {
  messages.filter(message => message.to == client).map(message => message.text).join("")
}

test "a table refuses a taken name, a seventh player and a latecomer" {
  var party = Party()
  _ = party.join(0, "p0")
  expect party.join(1, "p0") fails Refused { .. }
  for client in 1..6 { _ = party.join(client, "p{client}") }
  expect party.join(6, "p6") fails Refused { .. }
  expect party.act(0, :wait, noon) fails Refused { .. }

  party = started()
  expect party.join(14, "dan") fails Refused { .. }
  expect party.start(noon) fails Refused { .. }
}

test "everyone hears a move, and only the next player is prompted" {
  var party = started()
  expect party.act(bob, :wait, noon) fails Refused { text: "It isn't your turn.\n" }
  messages = party.act(ann, :wait, noon)
  expect heard_by(ann, messages) == "ann waits.\nIt's bob's turn.\n"
  expect heard_by(cat, messages) == "ann waits.\nIt's bob's turn.\n"
  expect heard_by(bob, messages).starts_with("ann waits.\n\nDay 1 of 30: your turn, bob.\n")
}

test "those who stay keep their own mules when someone leaves" {
  var party = started()
  expect heard_by(bob, party.leave(ann, noon)).contains("your turn, bob")
  expect heard_by(cat, party.act(bob, :go(:juniper, false), noon))
    .starts_with("bob goes down to juniper")
  expect heard_by(cat, party.leave(bob, noon)) == "bob leaves the table.\n"
  expect heard_by(cat, party.leave(cat, noon)) == "cat leaves the table.\n"
  expect party.is_empty()
}

test "after the scores, a table can play again with a new leader" {
  var party = started(), messages = List<Message>()
  for turn in 0..90 { messages = party.act(ann + turn % 3, :wait, noon) }
  expect heard_by(ann, messages).contains("ann and bob and cat share the win!\n")
  expect heard_by(bob, party.start(noon)).contains("Day 1 of 30: your turn, bob.")
}

test "free actions don't buy time, and a player alone has no clock" {
  var party = started()
  _ = party.act(ann, :pack([]), noon + 119s)
  expect not party.is_overdue(noon + 119s) and party.is_overdue(noon + 120s)

  _ = party.leave(bob, noon)
  _ = party.leave(cat, noon)
  expect party.skip_turn_if_overdue(noon + 1h).is_empty()
}
