// Turns that run out, and players who are away.
import tasks
import server/scenarios { checkpoint, wait, write_bytes_until }
import ../main { receive, send, sit_down, start_season, with_server }

const bob_is_away =
  "bob is out of time.\nbob is away, and is skipped until they type something.\nbob waits.\n"

// Returns what the player hears until the text arrives, which takes from `least` to `most`.
fn hear(name: Str, text: Str, least: Duration, most: Duration) -> Text {
  since = checkpoint()
  reply = write_bytes_until(name, "", most, heard => heard.bytes().contains(text))
  elapsed = Duration.from_ms(checkpoint().at - since.at)
  expect reply.bytes().contains(text) and least <= elapsed <= most
  reply.bytes().utf8_lossy()
}

// Lets the turn that has just begun run out.
fn hear_timeout(name: Str, late: Str) -> Text { hear(name, "{late} waits.", 119s, 122s) }

// Ann waits promptly on days 1 and 2, and bob says nothing.
fn start_with_bob_away() {
  start_season(["ann", "bob"])
  _ = send("ann", "wait\n")
  expect hear_timeout("ann", "bob").starts_with("bob is out of time.\nbob waits.\n")
  _ = send("ann", "wait\n")
  expect hear_timeout("ann", "bob").starts_with(bob_is_away)
  expect receive("bob").contains(bob_is_away)
}

test "a silent player loses their turn after two minutes" with scenarios {
  with_server(() => {
    start_season(["ann", "bob"])
    wait(110s)
    expect receive("bob") == ""
    wait(10s)
    expect receive("bob").starts_with("ann is out of time.\nann waits.\n\nDay 1 of 30: your turn")
    _ = send("bob", "wait\n")
    expect receive("ann").contains("Day 2 of 30: your turn, ann.")
  })
}

test "a player who stays busy without moving still loses their turn" with scenarios {
  with_server(() => {
    start_season(["ann", "bob"])
    for _ in 0..3 {
      wait(35s)
      _ = send("ann", "pack\nlook\nstart\ngo bottom\n")
    }

    expect not receive("bob").contains("your turn")
    wait(15s)
    expect receive("bob").starts_with("ann is out of time.\n")
  })
}

test "seasons end on time at every table, though nobody says another word" with scenarios {
  with_server(() => {
    start_season(["ann", "bob"])
    for name in ["cat", "dan"] { _ = send(name, "join {name} friday\n") }
    _ = send("cat", "start\n")

    // Sixty turns take two hours, and a blank line keeps each connection open.
    var heard: List<Text> = ["", "", "", ""]
    for _ in 0..3 {
      wait(41m)
      for at, name in ["ann", "bob", "cat", "dan"] { heard[at].add(send(name, "\n")) }
    }

    for text in heard {
      expect text.count("is out of time") == 60 and text.contains("share the win")
    }
  })
}

test "a silent player is skipped at once after two turns, until they type a line" with scenarios {
  (line, answer) = each(
    ("xyzzy", "That isn't a command. Try: help\n"),
    ("wait", "It isn't your turn.\n"),
    ("help", "join NAME [TABLE]"),
  )

  with_server(() => {
    start_with_bob_away()
    for day in 3..=4 {
      _ = send("bob", " \r\n")
      _ = receive("ann")
      reply = write_bytes_until("ann", "wait\n", 2s, heard => heard.bytes().contains("your turn"))
      expect reply.bytes().starts_with("ann waits.\nIt's bob's turn.\nbob waits.\n\nDay {day + 1} ")
    }

    _ = receive("bob")
    expect send("bob", "{line}\n").starts_with("bob is back.\n{answer}")
    expect receive("ann") == "bob is back.\n"
    _ = send("ann", "wait\n")
    expect hear_timeout("ann", "bob").starts_with("bob is out of time.\nbob waits.\n\nDay 6 ")
  })
}

test "a line between two turns that run out starts the count afresh" with scenarios {
  with_server(() => {
    start_season(["ann", "bob"])
    _ = send("ann", "wait\n")
    _ = hear_timeout("ann", "bob")
    _ = send("ann", "wait\n")
    expect not send("bob", "look\n").contains("is back")
    expect hear_timeout("ann", "bob").starts_with("bob is out of time.\nbob waits.\n")
    _ = send("ann", "wait\n")
    expect hear_timeout("ann", "bob").starts_with(bob_is_away)
  })
}

test "while everyone is away turns last two minutes, until someone is back" with scenarios {
  with_server(() => {
    sit_down(["ann", "bob"])
    _ = send("ann", "start\n")
    for late in ["ann", "bob"] { expect not hear_timeout("ann", late).contains("away") }
    for late in ["ann", "bob"] { expect hear_timeout("ann", late).contains("{late} is away") }
    expect hear_timeout("ann", "ann") == "ann is out of time.\nann waits.\nIt's bob's turn.\n"

    wait(10s)
    reply = write_bytes_until("ann", "look\n", 2s, heard => heard.bytes().contains("your turn"))
    expect reply.bytes().starts_with("ann is back.\nDay 3 of 30: bob's turn.\n")
    expect reply.bytes().contains("bob waits.\n\nDay 4 of 30: your turn, ann.")
    expect receive("bob").ends_with("ann is back.\nbob waits.\nIt's ann's turn.\n")
  })
}

test "a player who comes back as their turn begins is never skipped once back" with scenarios {
  with_server(() => {
    start_with_bob_away()
    lines = [("ann", "wait\n"), ("bob", "go j\n")]
    replies = simulate(only: [], () => tasks.map(lines, ((name, line)) => send(name, line)))
    wait(3s)
    heard = replies[0] + receive("ann")
    expect heard.count("bob is back.") == 1
    expect not (heard.cut_text("bob is back.").1 else "").contains("bob waits.")

    // His line may come before his turn, during it or after it, but the turn is used only once.
    expect heard.count("bob waits.") + heard.count("bob goes down") == heard.count("Day 4 of 30")
  })
}

test "the only person at a table is never skipped for a bot" with scenarios {
  with_server(() => {
    expect not send("ann", "join ann\nbot cy\nstart\n").contains("Each turn lasts")
    wait(5m)
    expect receive("ann") == ""
    expect send("ann", "wait\n").starts_with("ann waits.\nIt's cy's turn.\ncy ")
  })
}

test "a bot doesn't count as someone who isn't away" with scenarios {
  with_server(() => {
    sit_down(["ann", "bob"])
    _ = send("ann", "bot cy\nstart\n")
    for day in 1..=3 {
      expect hear_timeout("ann", "ann").contains("ann is away") == (day == 2)
      heard = hear_timeout("ann", "bob")
      expect heard.contains("bob is away") == (day == 2)
      expect heard.contains("bob waits.\nIt's cy's turn.\ncy ")
      expect heard.contains("Day {day + 1} of 30: your turn, ann.")
    }
  })
}
