import ./view

test "case and spacing don't matter, and a place can be shortened" {
  expect parse("JOIN Ann") == :join("ann", "canyon")
  expect parse("join ann friday2") == :join("ann", "friday2")
  expect parse("  go \t J ") == :act(:go(:juniper, false))
  expect parse("go bottom anyway") == :act(:go(:bottom, true))
  expect parse("pack b nar cave") == :act(:pack([:bottom, :narrows, :cave]))
  expect parse("Bot Cy") == :bot("cy", :fair)
  expect parse("bot cy RUTHLESS") == :bot("cy", :ruthless)
  expect parse("dismiss Cy") == :dismiss("cy")
  expect parse("pack") == :act(:pack([]))
  expect parse("store 12 at 10") == :act(:store(12, 10))
  expect parse("buy 1") == :act(:buy(1, none))
  expect parse("buy 3 from Bob") == :act(:buy(3, "bob"))
}

test "every amount and price that can be typed reaches the game as it was typed" {
  for amount in 1..=12 {
    expect parse("buy {amount}") == :act(:buy(amount, none))
    expect parse("buy {amount} from bob") == :act(:buy(amount, "bob"))
    for price in 1..=10 {
      expect parse("store {amount} at {price}") == :act(:store(amount, price))
    }
  }
}

test "every place can be named in full or by its first letter" {
  place = each(Place.all)
  word = each(place.name, place.name[..1])
  expect parse("go {word}") == :act(:go(place, false))
  expect parse("go {word} anyway") == :act(:go(place, true))
  expect parse("abandon {word}") == :act(:abandon(place))
  expect parse("pack {word}") == :act(:pack([place]))
  for coins in 0..=30 {
    expect parse("reward {word} {coins}") == :reward(place, coins)
  }
}

test "a name may have sixteen letters" {
  expect parse("join abcdefghijklmnop") == :join("abcdefghijklmnop", "canyon")
}

test "a bad number, name or place is refused" {
  line = each(
    "buy 0",
    "buy -1",
    "buy 13",
    "buy 99999999999999999999",
    "store 1 at 0",
    "store 1 at 11",
    "store 1 at -3",
    "store 5",
    "go",
    "go bottom maybe",
    "go bottoms",
    "pack m x",
    "join a\u{1b}b",
    "join é",
    "join abcdefghijklmnopq",
    "bot",
    "bot é",
    "bot abcdefghijklmnopq ruthless",
    "bot ed kind",
    "dismiss",
    "reward echo 1.5",
    "reward echo 5 coins",
    "reward bottom 99999999999999999999",
    "dance",
    "",
  )
  expect parse(line) fails NotUnderstood { .. }
}

test "any bytes give a command or a printable hint" (line: List<u8>) {
  verb = each("", "go ", "join ", "buy ", "reward ", "reward e ")
  _ = parse(concat([verb, line])) catch e { expect e.hint.bytes.all(byte => byte is ' '..='~') }
}

// The commands are taken from the help, so that one that's added later is tried too.
test "a command that takes no words answers any with its own hint" (extra: List<u8>) {
  verbs = view.help.replace(",", "").words().filter(word => hint_for(word) is none)
  expect verbs.size >= 11
  for verb in verbs {
    if verb == "pack" { continue }  // It takes any number of places.
    line = concat([verb, " ", extra])
    if extra.utf8_lossy().words().count() == 0 {
      expect parse(line) == parse(verb)
    } else {
      expect hint_for(line) == "Try: {verb.lower_ascii()}"
    }
  }
}

fn hint_for(line: [u8]) -> Text? {
  _ = parse(line) catch e { return e.hint }
  none
}
