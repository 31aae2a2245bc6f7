// The limit on how fast a table can be changed.
import net
import tasks
import server/scenarios { write_bytes, write_bytes_until }
import ../main { send, with_server }

// Reads 125,000 bytes a second until the text has arrived, the server hangs up or it goes quiet.
fn read_slowly(socket: net.Conn, until: Str) -> Text {
  var heard = List<u8>()
  while not heard.last_items(2000).contains(until)
      and net.read_or_idle(socket, edit heard, 1250, 5s) is :ok(count) {
    _ = tasks.sleep(8us * count)
  }

  heard.utf8_lossy()
}

// For five seconds, keeps connecting to send the lines and quit. Work takes no time in a scene, so
// this pauses after every hundred lines.
fn flood(name: Str, lines: Str, pause: Duration) {
  visit = "join {name}\n{lines}quit\n"
  end = Clock.monotonic() + 5s
  while Clock.monotonic() < end {
    for _ in 0..100 / visit.count("\n") {
      socket = net.connect("127.0.0.1", 8090)
      socket.add(visit.bytes)
      while socket.next() is not none {}
    }

    _ = tasks.sleep(pause)
  }
}

test "strangers who keep reconnecting don't cost a slow reader her seat" with scenarios {
  set_time_limit(120s)
  strangers = each(1, 4)
  lines = each("bot zed\ndismiss zed\n".repeat(49), "reward bottom 1\n".repeat(98), "")
  with_server(() => {
    ann = net.connect("127.0.0.1", 8090)
    ann.add("join ann\n".bytes)
    _ = read_slowly(ann, "ann sits down.")
    (heard, _) = tasks.all(
      () => read_slowly(ann, "Day 1 of 30: your turn, ann."),
      () => {
        _ = tasks.map_index(strangers, i => flood("stranger{i}", lines, 20ms * strangers))
        ann.add("look\nstart\n".bytes)
      },
    )

    expect not heard.contains("too far behind")
    expect heard.lines().any(line => line.starts_with("Seated: ann"))
    expect heard.contains("The season begins. Order of play: ann")
  })
}

test "a flood at one table doesn't slow or refuse a line at another" with scenarios {
  with_server(() => {
    _ = send("ann", "join ann\n")
    _ = tasks.all(
      () => flood("eve", "bot zed\ndismiss zed\n".repeat(49), 100ms),
      () => {
        _ = tasks.sleep(1s)
        lines = "join bob mesa\nbot cy\nreward bottom 5\nstart\n"
        heard = write_bytes("bob", lines, 20ms).bytes()
        expect heard.contains("Order of play: bob, cy.\n") and heard.contains("Rewards: bottom +5.")
      },
    )
  })
}

test "six friends on one machine set up a table without meeting its limit" with scenarios {
  with_server(() => {
    replies = tasks.map_index(6, i => send("p{i}", "join p{i}\n"))
    for i, reply in replies { expect reply.contains("p{i} sits down.") }

    rewards = "b n d e c t m s f j o".words().map(place => "reward {place} 1\n").join("")
    heard = write_bytes("p0", "{rewards}start\n", 20ms).bytes().utf8_lossy()
    expect heard.count("p0 sets the reward") == 11 and heard.contains("The season begins.")
  })
}

test "one connection alone is slowed, and never finds its table busy" with scenarios {
  with_server(() => {
    _ = send("ann", "join ann\n")
    lines = "reward bottom 1\n".repeat(400)
    heard = write_bytes_until("ann", lines, 20s, reply => reply.bytes().lines().size == 400)
    expect heard.bytes() == "ann sets the reward at bottom to 1 coin.\n".repeat(400)
  })
}
