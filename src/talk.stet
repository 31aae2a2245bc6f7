// Handles one connection: it reads each line, and sends what the player has to see.
import net
import rate_limit
import shared_state
import tasks
import server/listener
import ./command
import ./lobby { Shared }
import ./party { ClientId }

const max_line_size = 1024

// Rivals hear most commands, so an unpaced player could flood one on a slow link out of the game.
const pace = rate_limit.BucketLimit { n: 20, per: 1s, burst: 100 }

pub const options: listener.Options = listener.Options {
  idle_timeout: 1h,
  shutdown_timeout: 4s,
  files_per_connection: 0,
  memory_per_connection: 128 << 10,
  limits: tasks.Limits { cpu: :per_slice(10s), memory: 16 << 20 },
}

// However the connection ends, its seat is given up.
unique type Presence { id: ClientId } cleanup disconnect(id)

fn disconnect(id: ClientId) {
  shared_state.change(Shared, (state, tx) => state.disconnect(edit tx, id))
}

pub fn handle_connection(edit connection: listener.Connection) {
  presence = Presence { id: shared_state.change(Shared, (state, _) => state.connect()) }
  var allowance = rate_limit.Bucket.full(pace, Clock.monotonic())
  loop {
    outbox = shared_state.change(Shared, (state, _) => state.take_outbox(presence.id))
    connection.send(outbox.text)
    if outbox.is_last { return }

    connection.mark_idle()  // A shutdown doesn't wait for a connection that is between requests.
    line = connection.read_line_or(
      max_line_size,
      lobby.output_added.derive(presence.id),
      () => shared_state.read(Shared, state => state.has_output(presence.id)),
    ) else continue

    while allowance.try_take(pace, Clock.monotonic()) is :wait(delay) {
      connection.flush()
      if tasks.sleep(delay) is not :woke { fail listener.EndReason.aborted }
    }

    if not line.trim().is_empty() { handle_line(presence.id, line) }
  }
}

// People type these lines, so a bad one gets a hint and doesn't cost them their seat.
fn handle_line(id: ClientId, line: [u8]) {
  // This is a change of its own, since a refusal undoes the change that it's in.
  shared_state.change(Shared, (state, tx) => state.hear_from(edit tx, id))

  {
    order = command.parse(line)
    shared_state.change(Shared, (state, tx) => state.run(edit tx, id, order))
  } catch e {
    reply = match e {
      command.NotUnderstood(mistake) => "{mistake.hint}\n"
      party.Refused(refusal) => refusal.text
    }

    shared_state.change(Shared, (state, tx) => state.tell(edit tx, id, reply))
  }
}

pub fn send_goodbye(socket: net.Conn, reason: listener.EndReason) {
  match reason {
    :full => _ = Net.write(socket, "The server is full. Try again later.\n")
    :draining => _ = Net.write(socket, "The server is shutting down.\n")
    :idle => _ = Net.write(socket, "You've been silent for too long. Goodbye.\n")
    :too_long => _ = Net.write(socket, "That line is too long. Goodbye.\n")
    :stopped(_) | :closed | :aborted => {}
  }
}
