// These tests run the real main on a simulated network and clock.
import net
import tasks
import server/scenarios { checkpoint, close, send_sigterm, wait, write_bytes, write_bytes_until }
import ./helpers { bot_score }

fn with_server(scenario: fn()) {
  scenarios.run(main, settings: ["--listen", "127.0.0.1:8090"], scenario)
}

// Sends text on the named connection, which stays open, and returns what arrives within a second.
fn send(connection: Str, text: Str) -> Text {
  write_bytes(connection, text, 1s).bytes().utf8_lossy()
}

fn receive(connection: Str) -> Text { send(connection, "") }

fn start_season(names: [Str]) {
  for name in names { _ = send(name, "join {name}\n") }
  _ = send(names[0], "start\n")
  for name in names { _ = receive(name) }
}

test "a visitor can see the map" with scenarios {
  with_server(() => { expect send("ann", "map\n").contains("juniper   overlook") })
}

test "a visitor can read the rules and the commands" with scenarios {
  with_server(() => {
    expect send("ann", "rules\n").contains("Have the most coins after 30 days.")
    expect send("ann", "rules\n").contains("you're away")
    expect send("ann", "help\n").starts_with("join NAME [TABLE]")
    expect send("ann", "rules\n").contains("A ruthless one")
    expect send("ann", "help\n").contains("\ndismiss NAME")
    expect send("ann", "help\n").contains("\nreward PLACE COINS")
    expect send("ann", "rules\n").contains("\nREWARDS Between seasons")
    expect receive("bob").contains("\"bot NAME\"")
  })
}

test "a mistake gets a hint, and only quitting or a huge line hangs up" with scenarios {
  with_server(() => {
    expect receive("ann").starts_with("OATS FOR THE CANYON\n")
    expect send("ann", "dance\r\n\r\ngo j\r\n")
      == "That isn't a command. Try: help\nSit down first, with: join NAME\n"
    expect send("ann", "join ann\njoin anna\n").ends_with("You already have a seat.\n")

    reply = write_bytes("ann", "quit\n", 1s)
    expect reply.bytes() == "Goodbye.\n" and reply.is_closed()
    expect send("bob", "x".repeat(2000)).ends_with("That line is too long. Goodbye.\n")
  })
}

test "a command with too few or too many words gets its own hint" with scenarios {
  with_server(() => {
    _ = receive("ann")
    for (line, hint) in [
      ("join", "join NAME, or join NAME TABLE"),
      ("dismiss", "dismiss NAME"),
      ("buy", "buy OATS, or buy OATS from NAME"),
      ("buy 1 from", "buy OATS, or buy OATS from NAME"),
      ("abandon j s", "abandon PLACE"),
      ("go", "go PLACE"),
      ("go juniper now", "go PLACE"),
      ("store 3", "store OATS at PRICE"),
    ] {
      expect send("ann", "{line}\n") == "Try: {hint}\n"
    }
  })
}

test "words after a command that takes none get its hint, and don't use the turn" with scenarios {
  with_server(() => {
    _ = send("ann", "join ann\nstart\npack juniper\ngo juniper\n")
    expect send("ann", "deliver juniper\n") == "Try: deliver\n"
    expect send("ann", "look\n").starts_with("Day 2 of 30: ann's turn.\n")
    expect send("ann", "deliver\n").contains("a receipt for 6 coins.\n")
    expect send("ann", "wait 1\nhelp go\nquit now\n") == "Try: wait\nTry: help\nTry: quit\n"
    expect send("ann", "xyzzy\n") == "That isn't a command. Try: help\n"
  })
}

test "a rival buys the feed that its owner was counting on" with scenarios {
  with_server(() => {
    start_season(["ann", "bob"])
    for (hers, his) in [("pack cave\ngo j", "go o"), ("go s", "go s"), ("store 4 at 3", "wait")] {
      _ = send("ann", "{hers}\n")
      _ = send("bob", "{his}\n")
    }

    expect send("ann", "go cave\n").ends_with(
      "WARNING: ann is 3 oats short, and is counting on feed at spring.\nIt's bob's turn.\n"
    )
    _ = send("bob", "buy 2\n")
    expect receive("ann") == """
      bob pays ann 6 coins for 2 oats at spring, and now carries 12.
      STRANDED: ann has no route home with the feed now on the trail.

      """

    _ = send("bob", "wait\n")
    expect send("ann", "rescue\n").contains("The ranger tows ann to the rim")
    expect send("bob", "look\n").contains("\nann      rim        3      1         0  safe ")
  })
}

test "tables don't hear each other" with scenarios {
  with_server(() => {
    start_season(["ann", "bob"])
    expect send("other", "join ann friday\nstart\ngo j\n").contains("ann goes down to juniper")
    expect receive("bob") == ""
    expect send("ann", "go o\n")
      == "ann goes down to overlook, with 11 oats left.\nIt's bob's turn.\n"
  })
}

test "a dropped connection passes the turn on, and its store still pays" with scenarios {
  with_server(() => {
    start_season(["ann", "bob"])
    for (hers, his) in [("go j", "go j"), ("store 4 at 7", "wait")] {
      _ = send("ann", "{hers}\n")
      _ = send("bob", "{his}\n")
    }

    close("ann")
    expect receive("bob").starts_with("ann leaves the table.\n\nDay 3 of 30: your turn, bob.\n")
    expect send("bob", "buy 1\n").starts_with("bob pays ann 7 coins for 1 oat")
  })
}

// Waits out that many days for a player who is alone at their table, and returns what they hear.
fn wait_days(name: Str, days: Int) -> Text { send(name, "wait\n".repeat(days)) }

const ann_earns_six = ["pack j\ngo j\n", "deliver\n", "go rim\n"]

test "a leader whose connection drops after their last move still wins" with scenarios {
  with_server(() => {
    start_season(["ann", "bob"])
    for day in 1..=30 {
      _ = send("ann", ann_earns_six.get(day - 1) else "wait\n")
      if day < 30 { _ = send("bob", "wait\n") }
    }

    close("ann")
    expect receive("bob").ends_with("ann leaves the table.\n")
    expect send("bob", "wait\n")
      .contains("over.\n  ann (left): 6 coins\n  bob: 0 coins\nann wins!\n")
  })
}

test "a leader who leaves early still wins" with scenarios {
  parting = each("leave\n", "quit\n")
  with_server(() => {
    start_season(["ann", "bob"])
    for line in ann_earns_six {
      _ = send("ann", line)
      _ = send("bob", "wait\n")
    }

    _ = send("ann", parting)
    expect wait_days("bob", 27)
      .contains("over.\n  ann (left): 6 coins\n  bob: 0 coins\nann wins!\n")
  })
}

test "a sale counts for an owner who has left" with scenarios {
  with_server(() => {
    start_season(["ann", "bob"])
    for name in ["ann", "bob"] { _ = send(name, "go j\n") }
    _ = send("ann", "store 9 at 10\nleave\n")
    _ = send("bob", "buy 1\n")
    expect wait_days("bob", 29)
      .contains("over.\n  ann (left): 10 coins\n  bob: -10 coins\nann wins!\n")
  })
}

test "a player who has left can share the win" with scenarios {
  with_server(() => {
    start_season(["ann", "bob"])
    _ = send("ann", "leave\n")
    expect wait_days("bob", 30)
      .contains("over.\n  ann (left): 0 coins\n  bob: 0 coins\nann and bob share the win!\n")
  })
}

test "a silent player loses their turn after two minutes" with scenarios {
  with_server(() => {
    start_season(["ann", "bob"])
    wait(110s)
    expect receive("bob") == ""
    wait(10s)
    expect receive("bob").starts_with("ann is out of time.\nann waits.\n\nDay 1 of 30: your turn")
    _ = send("bob", "wait\n")
    expect receive("ann").contains("Day 2 of 30: your turn, ann.")
  })
}

test "seasons end on time at every table, though nobody says another word" with scenarios {
  with_server(() => {
    start_season(["ann", "bob"])
    for name in ["cat", "dan"] { _ = send(name, "join {name} friday\n") }
    _ = send("cat", "start\n")

    // Sixty turns take two hours, and a blank line keeps each connection open.
    var heard: List<Text> = ["", "", "", ""]
    for _ in 0..3 {
      wait(41m)
      for at, name in ["ann", "bob", "cat", "dan"] { heard[at].add(send(name, "\n")) }
    }

    for text in heard {
      expect text.count("is out of time") == 60 and text.contains("share the win")
    }
  })
}

const bob_is_away =
  "bob is out of time.\nbob is away, and is skipped until they type something.\nbob waits.\n"

// Returns what the player hears until the text arrives, which takes from `least` to `most`.
fn hear(name: Str, text: Str, least: Duration, most: Duration) -> Text {
  since = checkpoint()
  reply = write_bytes_until(name, "", most, heard => heard.bytes().contains(text))
  elapsed = Duration.from_ms(checkpoint().at - since.at)
  expect reply.bytes().contains(text) and least <= elapsed <= most
  reply.bytes().utf8_lossy()
}

// Lets the turn that has just begun run out.
fn hear_timeout(name: Str, late: Str) -> Text { hear(name, "{late} waits.", 119s, 122s) }

// Ann waits promptly on days 1 and 2, and bob says nothing.
fn start_with_bob_away() {
  start_season(["ann", "bob"])
  _ = send("ann", "wait\n")
  expect hear_timeout("ann", "bob").starts_with("bob is out of time.\nbob waits.\n")
  _ = send("ann", "wait\n")
  expect hear_timeout("ann", "bob").starts_with(bob_is_away)
  expect receive("bob").contains(bob_is_away)
}

test "a silent player is skipped at once after two turns, until they type a line" with scenarios {
  (line, answer) = each(
    ("xyzzy", "That isn't a command. Try: help\n"),
    ("wait", "It isn't your turn.\n"),
    ("help", "join NAME [TABLE]"),
  )

  with_server(() => {
    start_with_bob_away()
    for day in 3..=4 {
      _ = send("bob", " \r\n")
      _ = receive("ann")
      reply = write_bytes_until("ann", "wait\n", 2s, heard => heard.bytes().contains("your turn"))
      expect reply.bytes().starts_with("ann waits.\nIt's bob's turn.\nbob waits.\n\nDay {day + 1} ")
    }

    _ = receive("bob")
    expect send("bob", "{line}\n").starts_with("bob is back.\n{answer}")
    expect receive("ann") == "bob is back.\n"
    _ = send("ann", "wait\n")
    expect hear_timeout("ann", "bob").starts_with("bob is out of time.\nbob waits.\n\nDay 6 ")
  })
}

test "a line between two turns that run out starts the count afresh" with scenarios {
  with_server(() => {
    start_season(["ann", "bob"])
    _ = send("ann", "wait\n")
    _ = hear_timeout("ann", "bob")
    _ = send("ann", "wait\n")
    expect not send("bob", "look\n").contains("is back")
    expect hear_timeout("ann", "bob").starts_with("bob is out of time.\nbob waits.\n")
    _ = send("ann", "wait\n")
    expect hear_timeout("ann", "bob").starts_with(bob_is_away)
  })
}

test "while everyone is away turns last two minutes, until someone is back" with scenarios {
  with_server(() => {
    for name in ["ann", "bob"] { _ = send(name, "join {name}\n") }
    _ = send("ann", "start\n")
    for late in ["ann", "bob"] { expect not hear_timeout("ann", late).contains("away") }
    for late in ["ann", "bob"] { expect hear_timeout("ann", late).contains("{late} is away") }
    expect hear_timeout("ann", "ann") == "ann is out of time.\nann waits.\nIt's bob's turn.\n"

    wait(10s)
    reply = write_bytes_until("ann", "look\n", 2s, heard => heard.bytes().contains("your turn"))
    expect reply.bytes().starts_with("ann is back.\nDay 3 of 30: bob's turn.\n")
    expect reply.bytes().contains("bob waits.\n\nDay 4 of 30: your turn, ann.")
    expect receive("bob").ends_with("ann is back.\nbob waits.\nIt's ann's turn.\n")
  })
}

test "a player who comes back as their turn begins is never skipped once back" with scenarios {
  with_server(() => {
    start_with_bob_away()
    lines = [("ann", "wait\n"), ("bob", "go j\n")]
    replies = simulate(only: [], () => tasks.map(lines, ((name, line)) => send(name, line)))
    wait(3s)
    heard = replies[0] + receive("ann")
    expect heard.count("bob is back.") == 1
    expect not (heard.cut_text("bob is back.").1 else "").contains("bob waits.")

    // His line may come before his turn, during it or after it, but the turn is used only once.
    expect heard.count("bob waits.") + heard.count("bob goes down") == heard.count("Day 4 of 30")
  })
}

test "a player who stays busy without moving still loses their turn" with scenarios {
  with_server(() => {
    start_season(["ann", "bob"])
    for _ in 0..3 {
      wait(35s)
      _ = send("ann", "pack\nlook\nstart\ngo bottom\n")
    }

    expect not receive("bob").contains("your turn")
    wait(15s)
    expect receive("bob").starts_with("ann is out of time.\n")
  })
}

test "however a player goes, the turn passes on and they can't come back" with scenarios {
  parting = each("leave\n", "quit\n", "x".repeat(2000))
  with_server(() => {
    start_season(["ann", "bob"])
    _ = send("ann", parting)
    expect receive("bob").starts_with("ann leaves the table.\n\nDay 1 of 30: your turn, bob.\n")
    expect send("again", "join ann\n").contains("That table is in the middle of a season.")
    expect send("bob", "wait\n").contains("Day 2 of 30: your turn, bob.")
  })
}

test "rivals who leave as the turn passes don't take it with them" with scenarios {
  with_server(() => {
    lines = [("ann", "wait\n"), ("bob", "leave\n"), ("cat", "quit\n")]
    start_season(["ann", "bob", "cat", "dan"])
    _ = simulate(only: [], () => tasks.map(lines, ((name, line)) => send(name, line)))
    expect receive("dan").count("Day 1 of 30: your turn, dan.") == 1
    _ = send("dan", "wait\n")
    expect receive("ann").contains("Day 2 of 30: your turn, ann.")
  })
}

test "an hour of silence closes a connection, and frees its table" with scenarios {
  with_server(() => {
    start_season(["ann"])
    wait(59m)
    expect receive("ann") == ""
    wait(2m)
    expect receive("ann") == "You've been silent for too long. Goodbye.\n"
    expect send("bob", "join bob\n").contains("Seated: bob.")
  })
}

test "a flood of commands is slowed, and none is lost" with scenarios {
  with_server(() => {
    start_season(["ann", "bob"])
    _ = send("ann", "pack\n".repeat(300))
    since = checkpoint()
    heard = write_bytes_until("bob", "", 20s, reply => reply.bytes().lines().size == 300)
    expect heard.bytes() == "ann packs no mail, leaving room for 12 oats.\n".repeat(300)
    elapsed_ms = checkpoint().at - since.at
    expect elapsed_ms > 8000
  })
}

// Reads 125,000 bytes a second until the text has arrived, the server hangs up or it goes quiet.
fn read_slowly(socket: net.Conn, until: Str) -> Text {
  var heard = List<u8>()
  while not heard.last_items(2000).contains(until)
      and net.read_or_idle(socket, edit heard, 1250, 5s) is :ok(count) {
    _ = tasks.sleep(8us * count)
  }

  heard.utf8_lossy()
}

// For five seconds, keeps connecting to send the lines and quit. Work takes no time in a scene, so
// this pauses after every hundred lines.
fn flood(name: Str, lines: Str, pause: Duration) {
  visit = "join {name}\n{lines}quit\n"
  end = Clock.monotonic() + 5s
  while Clock.monotonic() < end {
    for _ in 0..100 / visit.count("\n") {
      socket = net.connect("127.0.0.1", 8090)
      socket.add(visit.bytes)
      while socket.next() is not none {}
    }

    _ = tasks.sleep(pause)
  }
}

test "strangers who keep reconnecting don't cost a slow reader her seat" with scenarios {
  set_time_limit(120s)
  strangers = each(1, 4)
  lines = each("bot zed\ndismiss zed\n".repeat(49), "reward bottom 1\n".repeat(98), "")
  with_server(() => {
    ann = net.connect("127.0.0.1", 8090)
    ann.add("join ann\n".bytes)
    _ = read_slowly(ann, "ann sits down.")
    (heard, _) = tasks.all(
      () => read_slowly(ann, "Day 1 of 30: your turn, ann."),
      () => {
        _ = tasks.map_index(strangers, i => flood("stranger{i}", lines, 20ms * strangers))
        ann.add("look\nstart\n".bytes)
      },
    )

    expect not heard.contains("too far behind")
    expect heard.lines().any(line => line.starts_with("Seated: ann"))
    expect heard.contains("The season begins. Order of play: ann")
  })
}

test "a flood at one table doesn't slow or refuse a line at another" with scenarios {
  with_server(() => {
    _ = send("ann", "join ann\n")
    _ = tasks.all(
      () => flood("eve", "bot zed\ndismiss zed\n".repeat(49), 100ms),
      () => {
        _ = tasks.sleep(1s)
        lines = "join bob mesa\nbot cy\nreward bottom 5\nstart\n"
        heard = write_bytes("bob", lines, 20ms).bytes()
        expect heard.contains("Order of play: bob, cy.\n") and heard.contains("Rewards: bottom +5.")
      },
    )
  })
}

test "six friends on one machine set up a table without meeting its limit" with scenarios {
  with_server(() => {
    replies = tasks.map_index(6, i => send("p{i}", "join p{i}\n"))
    for i, reply in replies { expect reply.contains("p{i} sits down.") }

    rewards = "b n d e c t m s f j o".words().map(place => "reward {place} 1\n").join("")
    heard = write_bytes("p0", "{rewards}start\n", 20ms).bytes().utf8_lossy()
    expect heard.count("p0 sets the reward") == 11 and heard.contains("The season begins.")
  })
}

test "one connection alone is slowed, and never finds its table busy" with scenarios {
  with_server(() => {
    _ = send("ann", "join ann\n")
    lines = "reward bottom 1\n".repeat(400)
    heard = write_bytes_until("ann", lines, 20s, reply => reply.bytes().lines().size == 400)
    expect heard.bytes() == "ann sets the reward at bottom to 1 coin.\n".repeat(400)
  })
}

test "a client that stops reading is closed, and loses its seat" with scenarios {
  with_server(() => {
    for name in ["ann", "bob"] { _ = send(name, "join {name}\n") }
    lines = "bot zed\ndismiss zed\n".repeat(50)
    var heard = ""
    for _ in 0..40 {
      heard.add(send("bob", lines))
      wait(5s)
    }

    expect heard.contains("ann leaves the table.\n")
    expect write_bytes("ann", "", 1s).is_closed()
  })
}

test "of clients that join at once, one gets the name" with scenarios {
  with_server(() => {
    replies = simulate(only: [], () => tasks.map_index(3, i => send("client-{i}", "join ann\n")))
    expect replies.count(reply => reply.contains("ann sits down")) == 1
    expect replies.count(reply => reply.contains("has that name")) == 2
  })
}

test "of rivals who buy the last oat at once, the one whose turn it is gets it" with scenarios {
  with_server(() => {
    names = ["ann", "bob", "cat"]
    start_season(names)
    for name in names { _ = send(name, "go j\n") }
    _ = send("ann", "store 1 at 5\n")

    replies = simulate(only: [], () => tasks.map(names, name => send(name, "buy 1\nwait\n")))
    for at, name in names {
      heard = replies[at] + receive(name)
      expect heard.count("now carries") == 1 and heard.contains("bob pays ann 5 coins")
    }
  })
}

test "a line may have 1,024 bytes, and one more closes the connection" with scenarios {
  with_server(() => {
    _ = receive("ann")
    longest = write_bytes("ann", "x".repeat(1024) + "\n", 1s)
    expect longest.bytes() == "That isn't a command. Try: help\n" and not longest.is_closed()
    too_long = write_bytes("ann", "x".repeat(1025) + "\n", 1s)
    expect too_long.bytes() == "That line is too long. Goodbye.\n" and too_long.is_closed()
  })
}

test "a shutdown during a season tells the player, and closes her connection" with scenarios {
  with_server(() => {
    start_season(["ann"])
    send_sigterm()
    reply = write_bytes("ann", "", 1s)
    expect reply.bytes() == "The server is shutting down.\n" and reply.is_closed()
  })
}

test "a shutdown doesn't wait for an idle client" with scenarios {
  with_server(() => {
    _ = send("ann", "map\n")
    since = checkpoint()
    send_sigterm()
    expect since.exit_codes() == [0]
    elapsed_ms = checkpoint().at - since.at
    expect elapsed_ms < 1000
  })
}

fn roster(seated: Str) -> Text { "Seated: {seated}. Type \"start\" to begin a season.\n" }

test "bots are seated and dismissed between seasons" with scenarios {
  with_server(() => {
    expect send("ann", "bot cy\n").ends_with("Sit down first, with: join NAME\n")
    _ = send("ann", "join ann\n")
    expect send("ann", "bot cy\n") == "cy sits down. {roster("ann, cy (bot)")}"
    three = roster("ann, cy (bot), di (ruthless bot)")
    expect send("ann", "bot di ruthless\n") == "di sits down. {three}"
    for (line, refusal) in [
      ("bot cy", "Someone at that table has that name."),
      ("bot ann", "Someone at that table has that name."),
      ("bot ed kind", "Try: bot NAME, or bot NAME ruthless"),
      ("dismiss ann", "No bot at this table has that name."),
      ("dismiss zed", "No bot at this table has that name."),
    ] {
      expect send("ann", "{line}\nlook\n") == "{refusal}\n{three}"
    }

    expect send("bob", "join cy\n").ends_with("Someone at that table has that name.\n")
    expect send("ann", "dismiss di\n") == "di leaves the table.\n"
    expect send("ann", "look\n") == roster("ann, cy (bot)")

    _ = send("ann", "bot b3\nbot b4\nbot b5\nbot b6\n")
    expect send("ann", "bot b7\n") == "This table is full.\n"
    expect send("bob", "join bob\n").starts_with("That table is full.")

    expect send("ann", "dismiss b6\nstart\n").contains("Order of play: ann, cy, b3, b4, b5.\n")
    expect send("ann", "bot ed\n") == "Bots can only sit down between seasons.\n"
    expect send("ann", "dismiss cy\n") == "Bots can only be dismissed between seasons.\n"
    expect send("ann", "look\n").contains("\ncy (bot)  rim ")
  })
}

test "a bot may be named with a word that commands use" with scenarios {
  with_server(() => {
    _ = send("ann", "join ann\nbot ruthless\n")
    expect send("ann", "bot from ruthless\n")
      == "from sits down. {roster("ann, ruthless (bot), from (ruthless bot)")}"
  })
}

test "of a bot and a person who want the last seat at once, one gets it" with scenarios {
  with_server(() => {
    _ = send("ann", "join ann\nbot b2\nbot b3\nbot b4\nbot b5\n")
    lines = [("ann", "bot cy\n"), ("bob", "join bob\n")]
    replies = simulate(only: [], () => tasks.map(lines, ((name, line)) => send(name, line)))
    expect replies.count(reply => reply.contains("table is full.")) == 1
    expect send("ann", "look\n").count(", ") == 5
  })
}

test "the only person at a table is never skipped for a bot" with scenarios {
  with_server(() => {
    expect not send("ann", "join ann\nbot cy\nstart\n").contains("Each turn lasts")
    wait(5m)
    expect receive("ann") == ""
    expect send("ann", "wait\n").starts_with("ann waits.\nIt's cy's turn.\ncy ")
  })
}

test "a bot doesn't count as someone who isn't away" with scenarios {
  with_server(() => {
    for name in ["ann", "bob"] { _ = send(name, "join {name}\n") }
    _ = send("ann", "bot cy\nstart\n")
    for day in 1..=3 {
      expect hear_timeout("ann", "ann").contains("ann is away") == (day == 2)
      heard = hear_timeout("ann", "bob")
      expect heard.contains("bob is away") == (day == 2)
      expect heard.contains("bob waits.\nIt's cy's turn.\ncy ")
      expect heard.contains("Day {day + 1} of 30: your turn, ann.")
    }
  })
}

test "a table's bots go with its last person" with scenarios {
  parting = each("leave\n", "quit\n", "x".repeat(2000))
  season = each("", "start\nwait\nwait\n")
  with_server(() => {
    _ = send("ann", "join ann mesa\nbot cy\nbot di ruthless\n{season}")
    expect not send("ann", parting).contains("turn")
    expect send("bob", "join bob mesa\n").ends_with("\nbob sits down. {roster("bob")}")
  })
}

test "a bot beats a person who pastes a season of waits, and leads the next" with scenarios {
  with_server(() => {
    _ = send("ann", "join ann\nbot cy\n")
    heard = send("ann", "start\n" + "wait\n".repeat(30))
    expect heard.count("ann waits.\nIt's cy's turn.\ncy ") == 30
    coins = bot_score(heard, "cy")
    expect coins >= 110
    expect heard.ends_with(
      "over.\n  cy (bot): {coins} coins\n  ann: 0 coins\ncy wins!\n{roster("cy (bot), ann")}"
    )

    (before, prompt) = send("ann", "start\n").cut_text("Day 1 of 30: your turn, ann.")
    expect before.contains("\ncy goes down to ") and prompt is not none
  })
}

test "a bot that stays stranded at a table waits three turns, and is towed on the fourth"
    with scenarios {
  aside = each("", "look\nxyzzy\ngo bottom\nbot di\n")
  with_server(() => {
    _ = send("ann", "join ann\nbot cy\nstart\ngo overlook\ngo fort\n")
    expect wait_days("ann", 9).contains("Day 12 of 30")
    expect send("ann", "buy 2\n") == """
      ann pays cy 20 coins for 2 oats at fort, and now carries 12.
      STRANDED: cy has no route home with the feed now on the trail.

      """

    expect send("ann", "look\n").contains("\ncy (bot)  bottom ")
    for day in 12..=15 {
      move = if day < 15 { "cy waits.\n\nDay {day + 1} " } else { "The ranger tows cy to the rim" }
      expect send("ann", "{aside}wait\n").contains("ann waits.\nIt's cy's turn.\n{move}")
    }
  })
}

// The map ends with this if there are no rewards.
const last_map_row = "pays 60, or 70 if you're first\n"

test "rewards are announced, and show on their own table's map and board" with scenarios {
  with_server(() => {
    _ = receive("cat")
    plain_map = send("cat", "map\n")
    expect plain_map.ends_with(last_map_row)
    for name in ["ann", "bob"] { _ = send(name, "join {name}\n") }
    _ = receive("ann")
    told = "ann sets the reward at bottom to 20 coins.\n"
    expect send("ann", "reward b 20\n") == told and receive("bob") == told
    expect send("bob", "reward echo 5\n") == "bob sets the reward at echo to 5 coins.\n"

    rewarded_map = "{plain_map}Rewards: echo +5, bottom +20.\n"
    expect send("bob", "map\n") == rewarded_map
    expect send("ann", "start\n").contains("{rewarded_map}\nDay 1 of 30")
    expect send("ann", "map\n") == rewarded_map
    board = send("ann", "look\n")
    expect board.contains("\necho          3    29\ncave          3    24\n")
    expect board.contains("\nbottom        5    90\n")

    expect send("cat", "map\n") == plain_map
    _ = send("cat", "join cat friday\n")
    expect send("cat", "map\n") == plain_map
    expect send("cat", "start\nlook\n").contains("\nbottom        5    70\n")
    expect send("bob", "leave\nmap\n").ends_with(plain_map)
  })
}

test "a refused reward says why to whoever typed it, and changes nothing" with scenarios {
  with_server(() => {
    expect send("ann", "reward echo 5\n").ends_with("Sit down first, with: join NAME\n")
    for name in ["ann", "bob"] { _ = send(name, "join {name}\n") }
    plain_map = send("bob", "map\n")
    expect plain_map.ends_with(last_map_row)
    _ = receive("ann")
    for (line, refusal) in [
      ("reward", "Try: reward PLACE COINS"),
      ("reward echo", "Try: reward PLACE COINS"),
      ("reward rim 1", "The rim takes no reward."),
      ("reward xyz 1", "There's no such place. Try: map"),
      ("reward echo -1", "Give a reward from 0 to 30 coins."),
      ("reward echo two", "Give a reward from 0 to 30 coins."),
      ("reward bottom 31", "Give a reward from 0 to 30 coins."),
      (
        "reward echo 10",
        "A deeper delivery has to pay more, but first mail at echo would pay 34, and later mail at narrows 34.",
      ),
    ] {
      expect send("ann", "{line}\nmap\n") == "{refusal}\n{plain_map}"
      expect receive("bob") == ""
    }

    expect send("ann", "reward bottom 30\n") == "ann sets the reward at bottom to 30 coins.\n"
    _ = send("ann", "start\n")
    _ = receive("bob")
    expect send("ann", "reward echo 5\nmap\n")
      == "Rewards can only be set between seasons.\n{plain_map}Rewards: bottom +30.\n"
    expect receive("bob") == ""
  })
}

test "a reward can be replaced or removed, and is cashed with its receipt" with scenarios {
  with_server(() => {
    _ = send("ann", "join ann\nreward bottom 30\nreward bottom 20\n")
    expect send("ann", "reward dunes 1\n") == "ann sets the reward at dunes to 1 coin.\n"
    expect send("ann", "reward dunes 0\n") == "ann sets the reward at dunes to 0 coins.\n"
    expect send("ann", "map\n").ends_with("{last_map_row}Rewards: bottom +20.\n")

    _ = send("ann", "start\ngo juniper\ngo spring\nstore 5 at 10\ngo juniper\ngo rim\n")
    expect send(
      "ann",
      "pack bottom\ngo juniper\ngo spring\nbuy 2\ngo cave\ngo narrows\ngo bottom\n",
    ).contains("Day 11 of 30")
    expect send("ann", "deliver\n")
      .starts_with("ann brings the season's first mail to bottom: a receipt for 90 coins.\n")
    expect send("ann", "go dunes\ngo terrace\ngo spring\nbuy 3\ngo overlook\n")
      .contains("Day 16 of 30")
    expect send("ann", "go rim\n").contains("ann cashes receipts for 90 coins, and has 90.\n")
  })
}

test "a reward of 0 at a new table is announced, and adds no line to the map" with scenarios {
  with_server(() => {
    _ = send("ann", "join ann\n")
    expect send("ann", "reward echo 0\n") == "ann sets the reward at echo to 0 coins.\n"
    expect send("ann", "map\n").ends_with(last_map_row)
  })
}

test "the map lists a reward at every place on one line" with scenarios {
  with_server(() => {
    _ = send("ann", "join ann\n")
    for place in "b n d e c t m s f j o".words() { _ = send("ann", "reward {place} 30\n") }
    expect send("ann", "map\n").ends_with(
      "{last_map_row}Rewards: juniper +30, overlook +30, mine +30, spring +30, fort +30, echo +30, "
        + "cave +30, terrace +30, narrows +30, dunes +30, bottom +30.\n"
    )
  })
}

test "later mail earns a reward too, whoever set it" with scenarios {
  with_server(() => {
    for name in ["ann", "bob"] { _ = send(name, "join {name}\n") }
    _ = send("ann", "reward spring 3\nstart\n")
    for line in ["pack spring\ngo juniper\n", "go spring\n"] {
      for name in ["ann", "bob"] { _ = send(name, line) }
    }

    expect send("ann", "deliver\n").contains("first mail to spring: a receipt for 16 coins.\n")
    _ = send("bob", "wait\n")
    board = send("ann", "look\nwait\n")
    expect board.contains("Day 4 of 30: ann's turn.\n")
    expect board.contains("\nmine          2    13\nspring        2    12\n")
    expect send("bob", "deliver\n").contains("bob brings mail to spring: a receipt for 12 coins.\n")
  })
}

test "a reward is lost in a tow" with scenarios {
  with_server(() => {
    _ = send("ann", "join ann\nreward bottom 20\nstart\npack bottom\ngo j\ngo s\ngo c\n")
    expect send("ann", "go narrows anyway\ngo bottom anyway\ndeliver\n")
      .contains("bottom: a receipt for 90 coins.\n")
    expect send("ann", "rescue\nlook\n").contains("\nann      rim     5     -5         0  safe")
  })
}

test "a reward that's set as the season starts counts for all of it, or is refused" with scenarios {
  with_server(() => {
    for name in ["ann", "bob"] { _ = send(name, "join {name}\n") }
    lines = [("ann", "start\n"), ("bob", "reward bottom 20\n")]
    replies = simulate(only: [], () => tasks.map(lines, ((name, line)) => send(name, line)))
    is_refused = replies[1].contains("only be set between seasons")
    expect replies[0].contains("Rewards: bottom +20.") == not is_refused
    expect send("ann", "look\n")
      .contains("\nbottom        5    {if is_refused { 70 } else { 90 }}\n")
  })
}

test "of two rewards at once that can't both stand, one is refused" with scenarios {
  with_server(() => {
    for name in ["ann", "bob"] { _ = send(name, "join {name}\n") }
    _ = send("ann", "reward bottom 20\n")
    lines = [("ann", "reward dunes 30\n"), ("bob", "reward bottom 0\n")]
    replies = simulate(only: [], () => tasks.map(lines, ((name, line)) => send(name, line)))
    expect replies.count(reply => reply.contains("A deeper delivery has to pay more")) == 1
    left = if replies[0].contains("ann sets") { "Rewards: dunes +30, bottom +20.\n" } else { "" }
    expect send("ann", "map\n").ends_with("{last_map_row}{left}")
  })
}

test "a bot earns a reward, which stays for the next season and goes with the table"
    with scenarios {
  with_server(() => {
    _ = send("ann", "join ann mesa\nreward bottom 20\nbot cy\n")
    heard = send("ann", "start\n" + "wait\n".repeat(30))
    expect heard.contains("cy brings the season's first mail to bottom: a receipt for 90 coins.\n")
    expect heard.contains("over.\n  cy (bot): ") and bot_score(heard, "cy") >= 130

    expect send("ann", "start\n").contains("{last_map_row}Rewards: bottom +20.\n")
    expect send("ann", "map\n").ends_with("{last_map_row}Rewards: bottom +20.\n")
    _ = send("ann", "leave\n")
    expect send("bob", "join bob mesa\nmap\n").ends_with(last_map_row)
  })
}
