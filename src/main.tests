// Helpers for the tests in scenes/, which run the real main on a simulated network and clock.
import server/scenarios { write_bytes }

pub fn with_server(scenario: fn()) {
  scenarios.run(main, settings: ["--listen", "127.0.0.1:8090"], scenario)
}

// Sends text on the named connection, which stays open, and returns what arrives within a second.
pub fn send(connection: Str, text: Str) -> Text {
  write_bytes(connection, text, 1s).bytes().utf8_lossy()
}

pub fn receive(connection: Str) -> Text { send(connection, "") }

// Each player joins the default table, on a connection that has their name.
pub fn sit_down(names: [Str]) {
  for name in names { _ = send(name, "join {name}\n") }
}

pub fn start_season(names: [Str]) {
  sit_down(names)
  _ = send(names[0], "start\n")
  for name in names { _ = receive(name) }
}

// Waits out that many days for a player who is alone at their table, and returns what they hear.
pub fn wait_days(name: Str, days: Int) -> Text { send(name, "wait\n".repeat(days)) }
