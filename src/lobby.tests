import random

const table_names = ["east", "west"]

const common_lines = [
  "start", "look", "wait", "wait", "go j", "go s", "go c", "go rim", "go n anyway", "pack j s",
  "deliver", "store 4 at 3", "buy 1", "buy 2 from p0", "abandon s", "rescue",
  "bot p1", "bot p2 ruthless", "dismiss p1", "reward b 20", "reward d 30", "reward b 0",
]

const busy = "That table is busy. Try again in a moment.\n"

fn connect() -> ClientId { shared_state.change(Shared, (lobby, _) => lobby.connect()) }

fn read_outbox(id: ClientId) -> Text {
  shared_state.change(Shared, (lobby, _) => lobby.take_outbox(id)).text
}

// Returns the refusal, if there is one.
fn try_line(id: ClientId, line: Str) -> Text? {
  order = command.parse(line)
  shared_state.change(Shared, (lobby, tx) => lobby.run(edit tx, id, order)) catch refusal {
    return refusal.text
  }

  none
}

// Sets a reward until the table is busy, and returns how many times it could.
fn use_up_allowance(id: ClientId) -> Int {
  var count = 0
  while count < 1000 and try_line(id, "reward bottom 1") is none { count += 1 }
  count
}

fn Lobby.boards(self) -> List<Text?> {
  table_names.map(name => @parties.get(name).map(seated => seated.look() + seated.map()))
}

// Names are as long as they can be, since that makes the most news.
fn with_longest_names(order: Command, id: ClientId) -> Command {
  match order {
    :join(_, _) => :join(id.zero_pad(16), "canyon")
    :bot(name, temper) => :bot((name.size % 4).zero_pad(16), temper)
    :dismiss(name) => :dismiss((name.size % 4).zero_pad(16))
    else => order
  }
}

test "nothing is kept once everyone has gone" {
  var lobby = Lobby {}, tx = Tx.for_test()
  ids = [lobby.connect(), lobby.connect()]
  for id in ids { lobby.run(edit tx, id, :join("p{id}", "canyon")) }
  lobby.run(edit tx, ids[0], :start)
  for id in ids { lobby.disconnect(edit tx, id) }
  expect lobby.clients.is_empty() and lobby.parties.is_empty() and lobby.allowances.is_empty()
}

test "the outbox of a client that doesn't read stops growing" {
  var lobby = Lobby {}, tx = Tx.for_test()
  id = lobby.connect()
  for _ in 0..200 { lobby.tell(edit tx, id, view.help) }
  outbox = lobby.take_outbox(id)
  expect outbox.is_last and outbox.text.size < max_outbox_size + 100
}

// The claims say nothing of a call that panics, or of whom the lobby tells.
test "however clients come and go, each hears their own table and no other" (seed: u32) {
  var rng = random.new(seed), lobby = Lobby {}, tx = Tx.for_test()
  var ids = List.filled_by(8, _ => lobby.connect()), seated = Map<ClientId, Text>()
  for id in ids { _ = lobby.take_outbox(id) }

  for _ in 0..150 {
    at = rng.below(ids.size)
    id = ids[at]
    wanted = table_names[rng.below(table_names.size)]
    line = match rng.below(20) {
      0 => "leave"
      1 => "quit"
      2..=7 => "join p{rng.below(8)} {wanted}"
      else => common_lines[rng.below(common_lines.size)]
    }

    order = command.parse(line)
    boards = lobby.boards()
    var is_refused = false
    lobby.run(edit tx, id, order) catch _ { is_refused = true }
    if is_refused { expect lobby.boards() == boards }
    if order is :leave { expect is_refused == not seated.has(id) }
    if order is :join(_, _) and not is_refused { expect seated.put(id, wanted) is none }
    if order is :quit {
      expect lobby.take_outbox(id).is_last
      lobby.disconnect(edit tx, id)
      ids[at] = lobby.connect()
      _ = lobby.take_outbox(ids[at])
    }

    for other in ids {
      is_beside = seated.has(id) and seated.get(other) == seated.get(id)
      should_hear = not is_refused and if order is :look { other == id } else { is_beside }
      expect (lobby.take_outbox(other).text != "") == should_hear
    }

    if order is :leave | :quit { _ = seated.swap_remove(id) }
    for name in table_names { expect lobby.parties.has(name) == seated.values().has(name) }
  }
}

// Each visitor joins ann's table, gives the same orders, and hangs up once `crowd` more have come.
// Ann reads 125 bytes a millisecond, and no network holds any for her.
test "whatever visitors keep doing between seasons, a slow reader stays within her outbox" (
  orders: List<Command>,
  seed: u32,
) with Shared = new() {
  var rng = random.new(seed), visitors = List<ClientId>(), unread = 0
  crowd = rng.below(7)
  ann = connect()
  expect try_line(ann, "join ann") is none
  visit: List<Command> = [:join("", "")] + orders.first_items(6)
  for _ in 0..800 {
    id = connect()
    visitors.push(id)
    for order in visit {
      shared_state.change(Shared, (lobby, tx) => {
        lobby.run(edit tx, id, with_longest_names(order, id))
      }) catch _ {}
    }

    if visitors.size > crowd {
      gone = visitors.remove(0)
      shared_state.change(Shared, (lobby, tx) => lobby.disconnect(edit tx, gone))
    }

    unread += read_outbox(ann).size
    expect unread <= max_outbox_size
    if rng.chance(0.005) {
      ms = rng.below(1 << rng.below(12))
      _ = tasks.sleep(1ms * ms)
      unread = max(unread - 125 * ms, 0)
    }
  }
}

test "a table takes 120 changes at once and then 30 a second, and refused lines don't count"
    with Shared = new() {
  (ann, eve) = (connect(), connect())
  expect try_line(ann, "join ann") is none
  for _ in 0..200 {
    expect try_line(eve, "join ann") is some(refusal) and refusal != busy
  }

  expect use_up_allowance(ann) == 119
  _ = tasks.sleep(1s)
  expect use_up_allowance(ann) == 30
}

test "a busy table refuses a change, which nobody hears of and which can be tried again"
    with Shared = new() {
  (ann, bob, eve) = (connect(), connect(), connect())
  for (id, line) in [(ann, "join ann"), (ann, "bot cy"), (bob, "join bob")] {
    expect try_line(id, line) is none
  }

  _ = use_up_allowance(bob)
  for id in [ann, bob, eve] { _ = read_outbox(id) }
  (typist, line) =
    each((eve, "join eve"), (bob, "bot di"), (bob, "dismiss cy"), (ann, "reward e 5"))
  before = shared_state.read(Shared, lobby => copy lobby.parties.at("canyon"))
  expect try_line(typist, line) == busy
  expect shared_state.read(Shared, lobby => copy lobby.parties.at("canyon")) == before
  for id in [ann, bob, eve] { expect read_outbox(id) == "" }

  _ = tasks.sleep(34ms)
  expect try_line(typist, line) is none
}

test "a busy table holds back nothing else, and no other table" with Shared = new() {
  (ann, bob, cat, dan) = (connect(), connect(), connect(), connect())
  for id in [ann, bob, cat] { expect try_line(id, "join p{id}") is none }
  _ = use_up_allowance(ann)
  for (id, lines) in [
    (bob, "leave"),
    (cat, "quit"),
    (ann, "look,map,rules,help,start,pack j,go j"),
    (dan, "join dan mesa,bot cy,reward bottom 5,start"),
  ] {
    for line in lines.split(',') { expect try_line(id, line) is none }
  }

  expect try_line(ann, "bot cy") == "Bots can only sit down between seasons.\n"
}
