// Plays whole seasons at many full tables at once, and then against five bots, on the built server
// and real sockets. Its path is in PROGRAM, and a free port is in PORT.
import exec
import net
import settings
import streams
import tasks
import unix

const table_count = 50
const players_per_table = 6

// One line for each day. Stock the spring, and then use that feed to reach the bottom.
const expedition = [
  "go j", "go s", "store 5 at 10", "go j", "go rim",
  "pack bottom\ngo j", "go s", "buy 2\ngo c", "go n", "go b", "deliver",
  "look\ngo d", "go t", "go s", "buy 3\ngo o", "go rim",
]

fn play_season(port: net.Port, table_number: Int, name: Str) {
  connection = net.connect("127.0.0.1", port)
  connection.add("join {name} table{table_number}\n".bytes)
  var lines = streams.LineReader(1024), day = 0
  while connection.next_line(edit lines) {
    line = lines.line().utf8_lossy()
    if line.starts_with("{name} sits down") and line.count(",") == players_per_table - 1 {
      connection.add("start\n".bytes)
    } else if line.contains("your turn, {name}.") {
      connection.add("{expedition.get(day) else "wait"}\n".bytes)
      day += 1
    } else if line.starts_with("  {name}: ") {
      if day != 30 or line != "  {name}: 70 coins" { panic("a season ended wrongly") }
      return
    }
  }

  panic("the server hung up")
}

// Each day's five turns have to come in under half a second.
fn play_bots(port: net.Port, temper: Str, rewarded: Str) {
  connection = net.connect("127.0.0.1", port)
  connection.add("join ann bots{temper}{rewarded.size}\n".bytes)
  for bot in 1..players_per_table { connection.add("bot b{bot} {temper}\n".bytes) }
  for place in rewarded.words() { connection.add("reward {place} 30\n".bytes) }
  connection.add("start\n".bytes)
  var lines = streams.LineReader(1024), day = 0, sent = Clock.monotonic()
  while connection.next_line(edit lines) {
    line = lines.line().utf8_lossy()
    if not line.contains("your turn, ann.") and not line.starts_with("Snow closes") { continue }
    if Clock.monotonic() - sent >= 500ms { panic("the bots held up the table") }
    if day == 30 { return }
    sent = Clock.monotonic()
    connection.add("wait\n".bytes)
    day += 1
  }

  panic("the server hung up")
}

fn main() {
  program = Env.get("PROGRAM") else panic("PROGRAM isn't set")
  port = settings.port("PORT") else panic("PORT isn't set")
  command = exec.any_program(program, ["--listen", "127.0.0.1:{port}"])
  :started(server) = exec.start(command, exec.Start { output: :pipe, error: :inherit })
    else panic("the server didn't start")
  if Exec.stream(server, :output)?.next() is none { panic("the server didn't start") }

  player_count = table_count * players_per_table
  _ = tasks.limit_waits(50s, () => tasks.map_index(player_count, max_tasks: player_count, i => {
    play_season(port, i / players_per_table, "p{i % players_per_table}")
  }))

  tasks.limit_waits(20s, () => {
    for temper in ["", "ruthless"] {
      for rewarded in ["", "b n d e c t m s f j o"] { play_bots(port, temper, rewarded) }
    }
  })

  // On Windows, :term is a kill.
  stopped = exec.stop(server, :term, 10s)
  if stopped is not :exited(0) and Process.system() is not :windows {
    panic("the server didn't stop cleanly")
  }
}
