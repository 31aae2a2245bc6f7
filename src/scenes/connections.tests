// The limits on one connection, and how the server stops.
import server/scenarios { checkpoint, send_sigterm, wait, write_bytes, write_bytes_until }
import ../main { receive, send, sit_down, start_season, with_server }

test "a line may have 1,024 bytes, and one more closes the connection" with scenarios {
  with_server(() => {
    _ = receive("ann")
    longest = write_bytes("ann", "x".repeat(1024) + "\n", 1s)
    expect longest.bytes() == "That isn't a command. Try: help\n" and not longest.is_closed()
    too_long = write_bytes("ann", "x".repeat(1025) + "\n", 1s)
    expect too_long.bytes() == "That line is too long. Goodbye.\n" and too_long.is_closed()
  })
}

test "an hour of silence closes a connection, and frees its table" with scenarios {
  with_server(() => {
    start_season(["ann"])
    wait(59m)
    expect receive("ann") == ""
    wait(2m)
    expect receive("ann") == "You've been silent for too long. Goodbye.\n"
    expect send("bob", "join bob\n").contains("Seated: bob.")
  })
}

test "a flood of commands is slowed, and none is lost" with scenarios {
  with_server(() => {
    start_season(["ann", "bob"])
    _ = send("ann", "pack\n".repeat(300))
    since = checkpoint()
    heard = write_bytes_until("bob", "", 20s, reply => reply.bytes().lines().size == 300)
    expect heard.bytes() == "ann packs no mail, leaving room for 12 oats.\n".repeat(300)
    elapsed_ms = checkpoint().at - since.at
    expect elapsed_ms > 8000
  })
}

test "a client that stops reading is closed, and loses its seat" with scenarios {
  with_server(() => {
    sit_down(["ann", "bob"])
    lines = "bot zed\ndismiss zed\n".repeat(50)
    var heard = ""
    for _ in 0..40 {
      heard.add(send("bob", lines))
      wait(5s)
    }

    expect heard.contains("ann leaves the table.\n")
    expect write_bytes("ann", "", 1s).is_closed()
  })
}

test "a shutdown doesn't wait for an idle client" with scenarios {
  with_server(() => {
    _ = send("ann", "map\n")
    since = checkpoint()
    send_sigterm()
    expect since.exit_codes() == [0]
    elapsed_ms = checkpoint().at - since.at
    expect elapsed_ms < 1000
  })
}

test "a shutdown during a season tells the player, and closes her connection" with scenarios {
  with_server(() => {
    start_season(["ann"])
    send_sigterm()
    reply = write_bytes("ann", "", 1s)
    expect reply.bytes() == "The server is shutting down.\n" and reply.is_closed()
  })
}
