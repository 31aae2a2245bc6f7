// Seating bots, and playing against them.
import tasks
import server/scenarios
import ../helpers { bot_score }
import ../main { send, wait_days, with_server }

fn roster(seated: Str) -> Text { "Seated: {seated}. Type \"start\" to begin a season.\n" }

test "bots are seated and dismissed between seasons" with scenarios {
  with_server(() => {
    expect send("ann", "bot cy\n").ends_with("Sit down first, with: join NAME\n")
    _ = send("ann", "join ann\n")
    expect send("ann", "bot cy\n") == "cy sits down. {roster("ann, cy (bot)")}"
    three = roster("ann, cy (bot), di (ruthless bot)")
    expect send("ann", "bot di ruthless\n") == "di sits down. {three}"
    for (line, refusal) in [
      ("bot cy", "Someone at that table has that name."),
      ("bot ann", "Someone at that table has that name."),
      ("bot ed kind", "Try: bot NAME, or bot NAME ruthless"),
      ("dismiss ann", "No bot at this table has that name."),
      ("dismiss zed", "No bot at this table has that name."),
    ] {
      expect send("ann", "{line}\nlook\n") == "{refusal}\n{three}"
    }

    expect send("bob", "join cy\n").ends_with("Someone at that table has that name.\n")
    expect send("ann", "dismiss di\n") == "di leaves the table.\n"
    expect send("ann", "look\n") == roster("ann, cy (bot)")

    _ = send("ann", "bot b3\nbot b4\nbot b5\nbot b6\n")
    expect send("ann", "bot b7\n") == "This table is full.\n"
    expect send("bob", "join bob\n").starts_with("That table is full.")

    expect send("ann", "dismiss b6\nstart\n").contains("Order of play: ann, cy, b3, b4, b5.\n")
    expect send("ann", "bot ed\n") == "Bots can only sit down between seasons.\n"
    expect send("ann", "dismiss cy\n") == "Bots can only be dismissed between seasons.\n"
    expect send("ann", "look\n").contains("\ncy (bot)  rim ")
  })
}

test "a bot may be named with a word that commands use" with scenarios {
  with_server(() => {
    _ = send("ann", "join ann\nbot ruthless\n")
    expect send("ann", "bot from ruthless\n")
      == "from sits down. {roster("ann, ruthless (bot), from (ruthless bot)")}"
  })
}

test "of a bot and a person who want the last seat at once, one gets it" with scenarios {
  with_server(() => {
    _ = send("ann", "join ann\nbot b2\nbot b3\nbot b4\nbot b5\n")
    lines = [("ann", "bot cy\n"), ("bob", "join bob\n")]
    replies = simulate(only: [], () => tasks.map(lines, ((name, line)) => send(name, line)))
    expect replies.count(reply => reply.contains("table is full.")) == 1
    expect send("ann", "look\n").count(", ") == 5
  })
}

test "a table's bots go with its last person" with scenarios {
  parting = each("leave\n", "quit\n", "x".repeat(2000))
  season = each("", "start\nwait\nwait\n")
  with_server(() => {
    _ = send("ann", "join ann mesa\nbot cy\nbot di ruthless\n{season}")
    expect not send("ann", parting).contains("turn")
    expect send("bob", "join bob mesa\n").ends_with("\nbob sits down. {roster("bob")}")
  })
}

test "a bot beats a person who pastes a season of waits, and leads the next" with scenarios {
  with_server(() => {
    _ = send("ann", "join ann\nbot cy\n")
    heard = send("ann", "start\n" + "wait\n".repeat(30))
    expect heard.count("ann waits.\nIt's cy's turn.\ncy ") == 30
    coins = bot_score(heard, "cy")
    expect coins >= 110
    expect heard.ends_with(
      "over.\n  cy (bot): {coins} coins\n  ann: 0 coins\ncy wins!\n{roster("cy (bot), ann")}"
    )

    (before, prompt) = send("ann", "start\n").cut_text("Day 1 of 30: your turn, ann.")
    expect before.contains("\ncy goes down to ") and prompt is not none
  })
}

test "a bot that stays stranded at a table waits three turns, and is towed on the fourth"
    with scenarios {
  aside = each("", "look\nxyzzy\ngo bottom\nbot di\n")
  with_server(() => {
    _ = send("ann", "join ann\nbot cy\nstart\ngo overlook\ngo fort\n")
    expect wait_days("ann", 9).contains("Day 12 of 30")
    expect send("ann", "buy 2\n") == """
      ann pays cy 20 coins for 2 oats at fort, and now carries 12.
      STRANDED: cy has no route home with the feed now on the trail.

      """

    expect send("ann", "look\n").contains("\ncy (bot)  bottom ")
    for day in 12..=15 {
      move = if day < 15 { "cy waits.\n\nDay {day + 1} " } else { "The ranger tows cy to the rim" }
      expect send("ann", "{aside}wait\n").contains("ann waits.\nIt's cy's turn.\n{move}")
    }
  })
}
