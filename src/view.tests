import ./helpers { type_lines }

fn ann_at_risk() -> Game {
  var season = Game(["ann", "bob"], Rewards())
  type_lines(edit season, "pack cave,go j,go o,go s,go s,store 4 at 3,wait,go c,wait")
  season
}

test "the prompt shows a carrier at risk the way home" {
  expect prompt(ann_at_risk(), 0) == """

    Day 5 of 30: your turn, ann.
      At cave with 3 oats and mail for cave. Room for 7.
      Down: narrows. Up: spring. The climb out eats 6.
      WARNING: you're 3 oats short, and counting on feed at spring.
      A way home: spring, juniper, rim.

    """
}

test "look shows the loads, the stores and where every oat is" {
  screen = look(ann_at_risk(), bots: Map())
  expect screen.contains("\nann      cave       3      0         0  at risk  cave\n")
  expect screen.contains("\nspring        2    13  4 of ann's at 3\n")
  expect screen.ends_with("\nOats: 22 issued = 13 carried + 4 stored + 5 eaten.\n")
}

test "a purchase that strands someone is reported with it" {
  var season = ann_at_risk()
  type_lines(edit season, "deliver")
  expect type_lines(edit season, "buy 2") == """
    bob pays ann 6 coins for 2 oats at spring, and now carries 12.
    STRANDED: ann has no route home with the feed now on the trail.

    """
  expect prompt(season, 0).contains("You're STRANDED")
  expect not prompt(season, 1).contains("STRANDED")
}

test "a carrier is warned of the season's end in time, and loses late receipts" {
  var season = Game(["ann"], Rewards())
  type_lines(edit season, "pack mine,go j,go m,deliver")
  while season.day < 28 {
    expect not prompt(season, 0).contains("WARNING")
    type_lines(edit season, "wait")
  }

  expect prompt(season, 0).contains("you have 3 turns left, and the way home takes 2.")
  type_lines(edit season, "wait,wait,go j")
  expect final_scores(season, bots: Map())
    .contains("ann: 0 coins (receipts for 13 never reached the rim)\n")
}

test "the fixed screens fit 80 columns" {
  screen: Text = each(welcome, help, rules(), map())
  expect screen.ends_with("\n") and screen.lines().all(line => line.size <= 80)
}

test "the prompt shows every store here, with its owner's price" {
  var season = Game(["ann", "bob"], Rewards())
  type_lines(edit season, "go j,go j,store 4 at 3,store 2 at 9")
  expect prompt(season, 1).ends_with("  Stores here: 4 of ann's at 3, 2 of bob's at 9.\n")
}

test "the scores put the richest first, and mark whoever has gone" {
  var season = Game(["ann", "bob", "cat"], Rewards())
  type_lines(edit season, "go j,go j,go j,wait,store 1 at 2,store 1 at 9,buy 1,wait,buy 1,wait")
  season.retire(2)
  expect look(season, bots: Map()).contains("\ncat      juniper    10      9         0  retired")
  expect final_scores(season, bots: Map())
    .ends_with("over.\n  cat (left): 9 coins\n  ann: -2 coins\n  bob: -7 coins\ncat wins!\n")

  season = Game(["ann", "bob"], Rewards())
  type_lines(edit season, "go j,go j,wait,store 1 at 2,buy 1")
  expect final_scores(season, bots: Map())
    .ends_with("over.\n  bob: 2 coins\n  ann: -2 coins\nbob wins!\n")
}

test "the board counts receipts, and the oats in a deep store" {
  var season = Game(["ann"], Rewards())
  type_lines(edit season, "pack j,go j,deliver,go s,go t,go d anyway,store 2 at 1")
  screen = look(season, bots: Map())
  expect screen.contains("\nann      dunes     4      0         6  STRANDED")
  expect screen.ends_with("\nOats: 10 issued = 4 carried + 2 stored + 4 eaten.\n")
}

test "even the smallest receipt is reported when it's cashed, and its sack is offered no more" {
  var season = Game(["ann", "bob"], Rewards())
  type_lines(edit season, "pack j,go j,pack j o,go j,deliver,wait,wait,deliver,wait,abandon o")
  expect type_lines(edit season, "go rim")
    .ends_with("bob cashes receipts for 4 coins, and has 4.\n")
  expect prompt(season, 1)
    .contains("  Sacks: mine spring fort echo cave terrace narrows dunes bottom\n")
}

test "the map and the board show what mail pays now" {
  expect map().contains("bottom             pays 60, or 70 if you're first\n")

  var season = Game(["ann"], Rewards())
  type_lines(edit season, "pack j,go j,deliver")
  expect look(season, bots: Map()).contains("\njuniper       1     4")
  expect look(season, bots: Map()).contains("\noverlook      1     6")
}

test "the prompt says when the way home has no room for all the mail" {
  var season = Game(["ann"], Rewards())
  type_lines(
    edit season,
    "go j,go s,go t,store 8 at 1,go d anyway,rescue,pack b d n e,go j,go s,go t",
  )
  expect prompt(season, 0).ends_with(
    "  A way home: spring, juniper, rim.\n"
      + "  That way needs more room for oats. It works if you abandon 1 sack.\n"
  )

  type_lines(edit season, "abandon e")
  expect prompt(season, 0).ends_with("  A way home: spring, juniper, rim.\n")
  type_lines(edit season, "buy 5,go s,go j,go rim")
}

test "of two ways home that are as short, the prompt shows the one that spares the mail" {
  var season = Game(["ann"], Rewards())
  type_lines(
    edit season,
    "go o,store 2 at 1,go s,store 4 at 1,go j,go rim,pack m f e c t,go j,go s",
  )
  expect prompt(season, 0).starts_with("\nDay 9 of 30")
  expect prompt(season, 0).ends_with(
    "  WARNING: you're 4 oats short, and counting on feed at overlook, spring.\n"
      + "  A way home: overlook, rim.\n"
  )

  type_lines(edit season, "buy 2,go o,buy 2,go rim")
  expect season.canyon.carriers[0].place == :rim and season.canyon.carriers[0].sacks.size == 5
}

test "a sack still has to go if every shortest way needs the room" {
  var season = Game(["ann"], Rewards())
  type_lines(edit season, "go o,go s,store 4 at 1,go j,go rim,pack m f e c t,go j,go s")
  expect prompt(season, 0).starts_with("\nDay 8 of 30")
  expect prompt(season, 0).ends_with("It works if you abandon 1 sack.\n")
}

test "no sack has to go if leaving some feed for the way back makes room" {
  var season = Game(["ann"], Rewards())
  type_lines(edit season, "go j,go m,store 1 at 1,go e,store 7 at 1,go n anyway,rescue")
  type_lines(edit season, "pack c t d b,go j,go m,store 2 at 1")
  expect prompt(season, 0).ends_with(
    "  A way home: echo, mine, juniper, rim.\n"
      + "  Buy just 1 oat here for now. You'll need the rest when you pass again.\n"
  )
  expect not prompt(season, 0).contains("abandon")

  type_lines(edit season, "buy 1")
  expect prompt(season, 0).contains("  Buy nothing here for now.")
  type_lines(edit season, "go e,buy 4,go m,buy 2,go j,go rim")
  expect season.canyon.carriers[0].place == :rim and season.canyon.carriers[0].sacks.size == 4
}

test "a carrier one step from the rim is warned of a step that leaves no time to get back" {
  var season = Game(["ann"], Rewards())
  type_lines(edit season, "go j,go m,go e,store 8 at 1,go n anyway,rescue")
  while season.day < 25 { type_lines(edit season, "wait") }
  type_lines(edit season, "pack j o m f,go j,deliver")
  expect prompt(season, 0)
    .ends_with("  WARNING: 4 turns may be too few to get home if you go to mine.\n")

  type_lines(edit season, "go m")
  expect prompt(season, 0).contains("you have 3 turns left, and the way home takes 4.")
}
