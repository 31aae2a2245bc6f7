test "nothing is kept once everyone has gone" {
  var lobby = Lobby {}, tx = Tx.for_test()
  ids = [lobby.connect(), lobby.connect()]
  for id in ids { lobby.run(edit tx, id, :join("p{id}", "canyon")) }
  lobby.run(edit tx, ids[0], :start)
  for id in ids { lobby.disconnect(edit tx, id) }
  expect lobby.clients.is_empty() and lobby.parties.is_empty()
}

test "the outbox of a client that doesn't read stops growing" {
  var lobby = Lobby {}, tx = Tx.for_test()
  id = lobby.connect()
  for _ in 0..200 { lobby.tell(edit tx, id, view.help) }
  outbox = lobby.take_outbox(id)
  expect outbox.is_last and outbox.text.size < max_outbox_size + 100
}
