// What becomes of a player's turn, stores and score once they've gone.
import tasks
import server/scenarios { close }
import ../main { receive, send, start_season, wait_days, with_server }

const ann_earns_six = ["pack j\ngo j\n", "deliver\n", "go rim\n"]

test "however a player goes, the turn passes on and they can't come back" with scenarios {
  parting = each("leave\n", "quit\n", "x".repeat(2000))
  with_server(() => {
    start_season(["ann", "bob"])
    _ = send("ann", parting)
    expect receive("bob").starts_with("ann leaves the table.\n\nDay 1 of 30: your turn, bob.\n")
    expect send("again", "join ann\n").contains("That table is in the middle of a season.")
    expect send("bob", "wait\n").contains("Day 2 of 30: your turn, bob.")
  })
}

test "rivals who leave as the turn passes don't take it with them" with scenarios {
  with_server(() => {
    lines = [("ann", "wait\n"), ("bob", "leave\n"), ("cat", "quit\n")]
    start_season(["ann", "bob", "cat", "dan"])
    _ = simulate(only: [], () => tasks.map(lines, ((name, line)) => send(name, line)))
    expect receive("dan").count("Day 1 of 30: your turn, dan.") == 1
    _ = send("dan", "wait\n")
    expect receive("ann").contains("Day 2 of 30: your turn, ann.")
  })
}

test "a dropped connection passes the turn on, and its store still pays" with scenarios {
  with_server(() => {
    start_season(["ann", "bob"])
    for (hers, his) in [("go j", "go j"), ("store 4 at 7", "wait")] {
      _ = send("ann", "{hers}\n")
      _ = send("bob", "{his}\n")
    }

    close("ann")
    expect receive("bob").starts_with("ann leaves the table.\n\nDay 3 of 30: your turn, bob.\n")
    expect send("bob", "buy 1\n").starts_with("bob pays ann 7 coins for 1 oat")
  })
}

test "a sale counts for an owner who has left" with scenarios {
  with_server(() => {
    start_season(["ann", "bob"])
    for name in ["ann", "bob"] { _ = send(name, "go j\n") }
    _ = send("ann", "store 9 at 10\nleave\n")
    _ = send("bob", "buy 1\n")
    expect wait_days("bob", 29)
      .contains("over.\n  ann (left): 10 coins\n  bob: -10 coins\nann wins!\n")
  })
}

test "a leader whose connection drops after their last move still wins" with scenarios {
  with_server(() => {
    start_season(["ann", "bob"])
    for day in 1..=30 {
      _ = send("ann", ann_earns_six.get(day - 1) else "wait\n")
      if day < 30 { _ = send("bob", "wait\n") }
    }

    close("ann")
    expect receive("bob").ends_with("ann leaves the table.\n")
    expect send("bob", "wait\n")
      .contains("over.\n  ann (left): 6 coins\n  bob: 0 coins\nann wins!\n")
  })
}

test "a leader who leaves early still wins" with scenarios {
  parting = each("leave\n", "quit\n")
  with_server(() => {
    start_season(["ann", "bob"])
    for line in ann_earns_six {
      _ = send("ann", line)
      _ = send("bob", "wait\n")
    }

    _ = send("ann", parting)
    expect wait_days("bob", 27)
      .contains("over.\n  ann (left): 6 coins\n  bob: 0 coins\nann wins!\n")
  })
}

test "a player who has left can share the win" with scenarios {
  with_server(() => {
    start_season(["ann", "bob"])
    _ = send("ann", "leave\n")
    expect wait_days("bob", 30)
      .contains("over.\n  ann (left): 0 coins\n  bob: 0 coins\nann and bob share the win!\n")
  })
}
