// What all connections share: the tables, and what each client has yet to be sent.
import rate_limit { Bucket, BucketLimit }
import shared_state { SharedState, Table, Tx, Visitor }
import tasks
import ./command { Command }
import ./party { ClientId, Message, Party, Refused }
import ./view

const max_outbox_size = 64 << 10  // A client that falls further behind than this is disconnected.
pub const output_added = tasks.Notify.new()

// How fast a table can be changed between seasons, by all connections together. A change is under
// 300 bytes of news, counting the leaving that follows a join, so a burst fits in an outbox. It's
// above the pace of one connection, which is only ever slowed.
const table_pace = BucketLimit { n: 30, per: 1s, burst: 120 }

// If `is_last` is set, the client's connection ends once the text is sent.
pub data Outbox { text: Text = "", is_last: Bool = false }

data Client { outbox: Outbox, table_name: Text? = none }

pub shared port Shared = SharedState<Lobby>

pub type Lobby {
  clients: Table<ClientId, Client> = Table(),
  parties: Table<Text, Party> = Table(),      // by table name; a party goes with its last person
  allowances: Table<Text, Bucket> = Table(),  // what each party has left of `table_pace`
  last_id: ClientId = 0,
}

fn Lobby.visit_tables(edit self, edit visitor: Visitor) {
  @clients.visit(edit visitor)
  @parties.visit(edit visitor)
  @allowances.visit(edit visitor)
}

pub fn new() -> SharedState<Lobby> { shared_state.new(Lobby {}, Lobby.visit_tables) }

pub fn Lobby.connect(edit self) -> ClientId {
  @last_id += 1
  @clients.put(@last_id, Client { outbox: Outbox { text: view.welcome } })
  @last_id
}

pub fn Lobby.disconnect(edit self, edit tx: Tx, id: ClientId) {
  if @clients.at(id).table_name is some(table_name) { @leave(edit tx, id, table_name) }
  @clients.remove(id)
}

pub fn Lobby.has_output(self, id: ClientId) -> Bool { @clients.at(id).outbox.text != "" }

pub fn Lobby.take_outbox(edit self, id: ClientId) -> Outbox {
  replace(edit @clients.at_to_edit(id).outbox, Outbox {})
}

pub fn Lobby.tell(edit self, edit tx: Tx, id: ClientId, text: Str) {
  edit outbox = @clients.at_to_edit(id).outbox
  if outbox.is_last { return }
  outbox.is_last = outbox.text.size + text.size > max_outbox_size
  outbox.text.add(if outbox.is_last { "You fell too far behind. Goodbye.\n" } else { text })
  tx.wake_all(output_added.derive(id))
}

fn Lobby.post(edit self, edit tx: Tx, messages: [Message]) {
  for message in messages { @tell(edit tx, message.to, message.text) }
}

// Posts the news of a change to the client's table between seasons. If that table has had too many,
// this fails, which undoes the change.
fn Lobby.post_or_undo_if_busy(edit self, edit tx: Tx, id: ClientId, messages: [Message]) {
  now = Clock.monotonic()
  edit allowance = @allowances.get_or_insert(@table_of(id), Bucket.full(table_pace, now))
  if allowance.try_take(table_pace, now) is :wait(_) {
    fail Refused { text: "That table is busy. Try again in a moment.\n" }
  }

  @post(edit tx, messages)
}

pub fn Lobby.hear_from(edit self, edit tx: Tx, id: ClientId) {
  table_name = @clients.at(id).table_name else return
  if not @parties.at(table_name).has_missed_turns(id) { return }  // An edit would copy the party.
  @post(edit tx, @parties.at_to_edit(table_name).hear_from(id))
}

pub fn Lobby.run(edit self, edit tx: Tx, id: ClientId, order: Command) {
  match order {
    :join(name, table_name) => @join(edit tx, id, name, table_name)
    :bot(name, temper) =>
      @post_or_undo_if_busy(edit tx, id, @party_to_edit(id).seat_bot(name, temper))
    :dismiss(name) => @post_or_undo_if_busy(edit tx, id, @party_to_edit(id).dismiss(name))
    :reward(place, reward) =>
      @post_or_undo_if_busy(edit tx, id, @party_to_edit(id).set_reward(id, place, reward))
    :leave => @leave(edit tx, id, @table_of(id))
    :start => @post(edit tx, @party_to_edit(id).start(Clock.monotonic()))
    :act(action) => @post(edit tx, @party_to_edit(id).act(id, action, Clock.monotonic()))
    :look => @tell(edit tx, id, @parties.at(@table_of(id)).look())
    :map => @tell(edit tx, id, @map_for(id))
    :rules => @tell(edit tx, id, view.rules())
    :help => @tell(edit tx, id, view.help)
    :quit => {
      @tell(edit tx, id, "Goodbye.\n")
      @clients.at_to_edit(id).outbox.is_last = true
    }
  }
}

fn Lobby.map_for(self, id: ClientId) -> Text {
  table_name = @clients.at(id).table_name else return view.map()
  @parties.at(table_name).map()
}

fn Lobby.table_of(self, id: ClientId) -> Text {
  @clients.at(id).table_name else fail Refused { text: "Sit down first, with: join NAME\n" }
}

fn Lobby.party_to_edit(edit self, id: ClientId) -> edit Party fails Refused {
  @parties.at_to_edit(@table_of(id))
}

fn Lobby.join(edit self, edit tx: Tx, id: ClientId, name: Str, table_name: Str) {
  edit client = @clients.at_to_edit(id)
  if client.table_name is not none { fail Refused { text: "You already have a seat.\n" } }
  messages = @parties.get_or_insert(table_name, Party()).join(id, name)
  client.table_name = table_name
  @post_or_undo_if_busy(edit tx, id, messages)
}

fn Lobby.leave(edit self, edit tx: Tx, id: ClientId, table_name: Str) {
  @post(edit tx, @parties.at_to_edit(table_name).leave(id, Clock.monotonic()))
  if @parties.at(table_name).is_empty() {
    @parties.remove(table_name)
    @allowances.remove(table_name)
  }

  @clients.at_to_edit(id).table_name = none
}

// Runs until the server stops. Each table is isolated, so that a bug at one can't end the others.
pub fn skip_overdue_turns() {
  while tasks.sleep(1s) is :woke {
    now = Clock.monotonic()
    overdue = shared_state.read(
      Shared,
      lobby => lobby.parties.keys_where((_, seated) => seated.is_overdue(now)),
    )
    for table_name in overdue {
      tasks.isolated(() => shared_state.change(Shared, (lobby, tx) => {
        edit seated = lobby.parties.get_to_edit(table_name) else return  // They've all just left.
        lobby.post(edit tx, seated.skip_turn_if_overdue(now))
      })) catch why {
        Log.line("couldn't skip an overdue turn: {why}")
      }
    }
  }
}
