// Setting rewards, seeing them and earning them.
import tasks
import server/scenarios
import ../helpers { bot_score }
import ../main { receive, send, sit_down, with_server }

// The map ends with this if there are no rewards.
const last_map_row = "pays 60, or 70 if you're first\n"

test "rewards are announced, and show on their own table's map and board" with scenarios {
  with_server(() => {
    _ = receive("cat")
    plain_map = send("cat", "map\n")
    expect plain_map.ends_with(last_map_row)
    sit_down(["ann", "bob"])
    _ = receive("ann")
    told = "ann sets the reward at bottom to 20 coins.\n"
    expect send("ann", "reward b 20\n") == told and receive("bob") == told
    expect send("bob", "reward echo 5\n") == "bob sets the reward at echo to 5 coins.\n"

    rewarded_map = "{plain_map}Rewards: echo +5, bottom +20.\n"
    expect send("bob", "map\n") == rewarded_map
    expect send("ann", "start\n").contains("{rewarded_map}\nDay 1 of 30")
    expect send("ann", "map\n") == rewarded_map
    board = send("ann", "look\n")
    expect board.contains("\necho          3    29\ncave          3    24\n")
    expect board.contains("\nbottom        5    90\n")

    expect send("cat", "map\n") == plain_map
    _ = send("cat", "join cat friday\n")
    expect send("cat", "map\n") == plain_map
    expect send("cat", "start\nlook\n").contains("\nbottom        5    70\n")
    expect send("bob", "leave\nmap\n").ends_with(plain_map)
  })
}

test "a reward of 0 at a new table is announced, and adds no line to the map" with scenarios {
  with_server(() => {
    _ = send("ann", "join ann\n")
    expect send("ann", "reward echo 0\n") == "ann sets the reward at echo to 0 coins.\n"
    expect send("ann", "map\n").ends_with(last_map_row)
  })
}

test "the map lists a reward at every place on one line" with scenarios {
  with_server(() => {
    _ = send("ann", "join ann\n")
    for place in "b n d e c t m s f j o".words() { _ = send("ann", "reward {place} 30\n") }
    expect send("ann", "map\n").ends_with(
      "{last_map_row}Rewards: juniper +30, overlook +30, mine +30, spring +30, fort +30, echo +30, "
        + "cave +30, terrace +30, narrows +30, dunes +30, bottom +30.\n"
    )
  })
}

test "a refused reward says why to whoever typed it, and changes nothing" with scenarios {
  with_server(() => {
    expect send("ann", "reward echo 5\n").ends_with("Sit down first, with: join NAME\n")
    sit_down(["ann", "bob"])
    plain_map = send("bob", "map\n")
    expect plain_map.ends_with(last_map_row)
    _ = receive("ann")
    for (line, refusal) in [
      ("reward", "Try: reward PLACE COINS"),
      ("reward echo", "Try: reward PLACE COINS"),
      ("reward rim 1", "The rim takes no reward."),
      ("reward xyz 1", "There's no such place. Try: map"),
      ("reward echo -1", "Give a reward from 0 to 30 coins."),
      ("reward echo two", "Give a reward from 0 to 30 coins."),
      ("reward bottom 31", "Give a reward from 0 to 30 coins."),
      (
        "reward echo 10",
        "A deeper delivery has to pay more, but first mail at echo would pay 34, and later mail at narrows 34.",
      ),
    ] {
      expect send("ann", "{line}\nmap\n") == "{refusal}\n{plain_map}"
      expect receive("bob") == ""
    }

    expect send("ann", "reward bottom 30\n") == "ann sets the reward at bottom to 30 coins.\n"
    _ = send("ann", "start\n")
    _ = receive("bob")
    expect send("ann", "reward echo 5\nmap\n")
      == "Rewards can only be set between seasons.\n{plain_map}Rewards: bottom +30.\n"
    expect receive("bob") == ""
  })
}

test "a reward that's set as the season starts counts for all of it, or is refused" with scenarios {
  with_server(() => {
    sit_down(["ann", "bob"])
    lines = [("ann", "start\n"), ("bob", "reward bottom 20\n")]
    replies = simulate(only: [], () => tasks.map(lines, ((name, line)) => send(name, line)))
    is_refused = replies[1].contains("only be set between seasons")
    expect replies[0].contains("Rewards: bottom +20.") == not is_refused
    expect send("ann", "look\n")
      .contains("\nbottom        5    {if is_refused { 70 } else { 90 }}\n")
  })
}

test "of two rewards at once that can't both stand, one is refused" with scenarios {
  with_server(() => {
    sit_down(["ann", "bob"])
    _ = send("ann", "reward bottom 20\n")
    lines = [("ann", "reward dunes 30\n"), ("bob", "reward bottom 0\n")]
    replies = simulate(only: [], () => tasks.map(lines, ((name, line)) => send(name, line)))
    expect replies.count(reply => reply.contains("A deeper delivery has to pay more")) == 1
    left = if replies[0].contains("ann sets") { "Rewards: dunes +30, bottom +20.\n" } else { "" }
    expect send("ann", "map\n").ends_with("{last_map_row}{left}")
  })
}

test "a reward can be replaced or removed, and is cashed with its receipt" with scenarios {
  with_server(() => {
    _ = send("ann", "join ann\nreward bottom 30\nreward bottom 20\n")
    expect send("ann", "reward dunes 1\n") == "ann sets the reward at dunes to 1 coin.\n"
    expect send("ann", "reward dunes 0\n") == "ann sets the reward at dunes to 0 coins.\n"
    expect send("ann", "map\n").ends_with("{last_map_row}Rewards: bottom +20.\n")

    _ = send("ann", "start\ngo juniper\ngo spring\nstore 5 at 10\ngo juniper\ngo rim\n")
    expect send(
      "ann",
      "pack bottom\ngo juniper\ngo spring\nbuy 2\ngo cave\ngo narrows\ngo bottom\n",
    ).contains("Day 11 of 30")
    expect send("ann", "deliver\n")
      .starts_with("ann brings the season's first mail to bottom: a receipt for 90 coins.\n")
    expect send("ann", "go dunes\ngo terrace\ngo spring\nbuy 3\ngo overlook\n")
      .contains("Day 16 of 30")
    expect send("ann", "go rim\n").contains("ann cashes receipts for 90 coins, and has 90.\n")
  })
}

test "later mail earns a reward too, whoever set it" with scenarios {
  with_server(() => {
    sit_down(["ann", "bob"])
    _ = send("ann", "reward spring 3\nstart\n")
    for line in ["pack spring\ngo juniper\n", "go spring\n"] {
      for name in ["ann", "bob"] { _ = send(name, line) }
    }

    expect send("ann", "deliver\n").contains("first mail to spring: a receipt for 16 coins.\n")
    _ = send("bob", "wait\n")
    board = send("ann", "look\nwait\n")
    expect board.contains("Day 4 of 30: ann's turn.\n")
    expect board.contains("\nmine          2    13\nspring        2    12\n")
    expect send("bob", "deliver\n").contains("bob brings mail to spring: a receipt for 12 coins.\n")
  })
}

test "a reward is lost in a tow" with scenarios {
  with_server(() => {
    _ = send("ann", "join ann\nreward bottom 20\nstart\npack bottom\ngo j\ngo s\ngo c\n")
    expect send("ann", "go narrows anyway\ngo bottom anyway\ndeliver\n")
      .contains("bottom: a receipt for 90 coins.\n")
    expect send("ann", "rescue\nlook\n").contains("\nann      rim     5     -5         0  safe")
  })
}

test "a bot earns a reward, which stays for the next season and goes with the table"
    with scenarios {
  with_server(() => {
    _ = send("ann", "join ann mesa\nreward bottom 20\nbot cy\n")
    heard = send("ann", "start\n" + "wait\n".repeat(30))
    expect heard.contains("cy brings the season's first mail to bottom: a receipt for 90 coins.\n")
    expect heard.contains("over.\n  cy (bot): ") and bot_score(heard, "cy") >= 130

    expect send("ann", "start\n").contains("{last_map_row}Rewards: bottom +20.\n")
    expect send("ann", "map\n").ends_with("{last_map_row}Rewards: bottom +20.\n")
    _ = send("ann", "leave\n")
    expect send("bob", "join bob mesa\nmap\n").ends_with(last_map_row)
  })
}
