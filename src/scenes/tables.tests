// Players who share a table, and tables that share a server.
import tasks
import server/scenarios
import ../main { receive, send, start_season, with_server }

test "tables don't hear each other" with scenarios {
  with_server(() => {
    start_season(["ann", "bob"])
    expect send("other", "join ann friday\nstart\ngo j\n").contains("ann goes down to juniper")
    expect receive("bob") == ""
    expect send("ann", "go o\n")
      == "ann goes down to overlook, with 11 oats left.\nIt's bob's turn.\n"
  })
}

test "of clients that join at once, one gets the name" with scenarios {
  with_server(() => {
    replies = simulate(only: [], () => tasks.map_index(3, i => send("client-{i}", "join ann\n")))
    expect replies.count(reply => reply.contains("ann sits down")) == 1
    expect replies.count(reply => reply.contains("has that name")) == 2
  })
}

test "a rival buys the feed that its owner was counting on" with scenarios {
  with_server(() => {
    start_season(["ann", "bob"])
    for (hers, his) in [("pack cave\ngo j", "go o"), ("go s", "go s"), ("store 4 at 3", "wait")] {
      _ = send("ann", "{hers}\n")
      _ = send("bob", "{his}\n")
    }

    expect send("ann", "go cave\n").ends_with(
      "WARNING: ann is 3 oats short, and is counting on feed at spring.\nIt's bob's turn.\n"
    )
    _ = send("bob", "buy 2\n")
    expect receive("ann") == """
      bob pays ann 6 coins for 2 oats at spring, and now carries 12.
      STRANDED: ann has no route home with the feed now on the trail.

      """

    _ = send("bob", "wait\n")
    expect send("ann", "rescue\n").contains("The ranger tows ann to the rim")
    expect send("bob", "look\n").contains("\nann      rim        3      1         0  safe ")
  })
}

test "of rivals who buy the last oat at once, the one whose turn it is gets it" with scenarios {
  with_server(() => {
    names = ["ann", "bob", "cat"]
    start_season(names)
    for name in names { _ = send(name, "go j\n") }
    _ = send("ann", "store 1 at 5\n")

    replies = simulate(only: [], () => tasks.map(names, name => send(name, "buy 1\nwait\n")))
    for at, name in names {
      heard = replies[at] + receive(name)
      expect heard.count("now carries") == 1 and heard.contains("bob pays ann 5 coins")
    }
  })
}
