// What a visitor can read, and the hints that mistakes get.
import server/scenarios { write_bytes }
import ../main { receive, send, with_server }

test "a visitor can see the map" with scenarios {
  with_server(() => { expect send("ann", "map\n").contains("juniper   overlook") })
}

test "a visitor can read the rules and the commands" with scenarios {
  with_server(() => {
    expect send("ann", "rules\n").contains("Have the most coins after 30 days.")
    expect send("ann", "rules\n").contains("you're away")
    expect send("ann", "help\n").starts_with("join NAME [TABLE]")
    expect send("ann", "rules\n").contains("A ruthless one")
    expect send("ann", "help\n").contains("\ndismiss NAME")
    expect send("ann", "help\n").contains("\nreward PLACE COINS")
    expect send("ann", "rules\n").contains("\nREWARDS Between seasons")
    expect receive("bob").contains("\"bot NAME\"")
  })
}

test "the first game in README.md goes as it's shown there" with scenarios {
  with_server(() => {
    heard = send("ann", "join ann\nstart\npack juniper\ngo juniper\ndeliver\ngo rim\n")
    expect heard.lines().filter(line => line.starts_with("ann "))[1..].join("\n") == """
      ann packs mail for juniper, leaving room for 10 oats.
      ann goes down to juniper, with 9 oats left.
      ann brings the season's first mail to juniper: a receipt for 6 coins.
      ann climbs to rim, with 7 oats left.
      ann cashes receipts for 6 coins, and has 6.
      """
    expect heard.contains("Day 4 of 30: your turn, ann.")
  })
}

test "a mistake gets a hint, and only quitting or a huge line hangs up" with scenarios {
  with_server(() => {
    expect receive("ann").starts_with("OATS FOR THE CANYON\n")
    expect send("ann", "dance\r\n\r\ngo j\r\n")
      == "That isn't a command. Try: help\nSit down first, with: join NAME\n"
    expect send("ann", "join ann\njoin anna\n").ends_with("You already have a seat.\n")

    reply = write_bytes("ann", "quit\n", 1s)
    expect reply.bytes() == "Goodbye.\n" and reply.is_closed()
    expect send("bob", "x".repeat(2000)).ends_with("That line is too long. Goodbye.\n")
  })
}

test "a command with too few or too many words gets its own hint" with scenarios {
  with_server(() => {
    _ = receive("ann")
    for (line, hint) in [
      ("join", "join NAME, or join NAME TABLE"),
      ("dismiss", "dismiss NAME"),
      ("buy", "buy OATS, or buy OATS from NAME"),
      ("buy 1 from", "buy OATS, or buy OATS from NAME"),
      ("abandon j s", "abandon PLACE"),
      ("go", "go PLACE"),
      ("go juniper now", "go PLACE"),
      ("store 3", "store OATS at PRICE"),
    ] {
      expect send("ann", "{line}\n") == "Try: {hint}\n"
    }
  })
}

test "words after a command that takes none get its hint, and don't use the turn" with scenarios {
  with_server(() => {
    _ = send("ann", "join ann\nstart\npack juniper\ngo juniper\n")
    expect send("ann", "deliver juniper\n") == "Try: deliver\n"
    expect send("ann", "look\n").starts_with("Day 2 of 30: ann's turn.\n")
    expect send("ann", "deliver\n").contains("a receipt for 6 coins.\n")
    expect send("ann", "wait 1\nhelp go\nquit now\n") == "Try: wait\nTry: help\nTry: quit\n"
    expect send("ann", "xyzzy\n") == "That isn't a command. Try: help\n"
  })
}
