import ./helpers { action_of }
import ./party { ann, bob, client_named, noon, started }

// Plays a season for ann and bob. Each line of the script that begins with a name and ">" is typed
// by that player. The lines after it are the news that both get, or else the typist's refusal.
fn check_script(script: Str) {
  var seated = started("join ann,join bob"), heard = ""
  for line in script.lines() {
    (name, some(typed)) = line.cut('>') else continue
    action = action_of(typed)
    heard.add("{line}\n")
    messages = seated.act(client_named(name), action, noon) catch refusal {
      heard.add(refusal.text)
      continue
    }

    expect messages[..2].map(message => message.to) == [ann, bob]
    expect messages[0].text == messages[1].text
    heard.add(messages[0].text)
  }

  expect heard == script + "\n"
}

test "the news gives the right names, oats and coins" {
  check_script("""
    ann> pack juniper mine
    ann packs mail for juniper, mine, leaving room for 8 oats.
    ann> go juniper
    ann goes down to juniper, with 7 oats left.
    bob> pack juniper
    bob packs mail for juniper, leaving room for 10 oats.
    bob> go juniper
    bob goes down to juniper, with 9 oats left.
    ann> deliver
    ann brings the season's first mail to juniper: a receipt for 6 coins.
    bob> store 5 at 7
    bob stores 5 oats at juniper, at 7 coins an oat.
    ann> abandon mine
    ann abandons the sack for mine.
    ann> buy 3
    ann pays bob 21 coins for 3 oats at juniper, and now carries 10.
    ann> go rim
    ann climbs to rim, with 8 oats left.
    ann cashes receipts for 6 coins, and has -15.
    bob> buy 2
    bob takes back 2 oats, and now carries 6.
    bob> deliver
    bob brings mail to juniper: a receipt for 4 coins.
    """)
}

test "the news follows a carrier into danger and out of it" {
  check_script("""
    bob> wait
    It isn't your turn.
    ann> go juniper
    ann goes down to juniper, with 11 oats left.
    bob> go juniper
    bob goes down to juniper, with 11 oats left.
    ann> store 10 at 2
    ann stores 10 oats at juniper, at 2 coins an oat.
    WARNING: ann is 1 oat short, and is counting on feed at juniper.
    bob> wait
    bob waits.
    ann> go mine
    WARNING: you would be stranded at mine. If you mean it: go mine anyway
    ann> buy 1
    ann takes back 1 oat, and now carries 2.
    ann is out of danger.
    ann> rescue
    The ranger only comes for the stranded, and you have a way home.
    ann> go mine anyway
    ann goes down to mine, with 1 oat left.
    STRANDED: ann has no route home with the feed now on the trail.
    bob> wait
    bob waits.
    ann> go juniper anyway
    That takes 2 oats, and you have 1.
    ann> rescue
    The ranger tows ann to the rim, for 5 coins and any receipts.
    ann is out of danger.
    """)
}

test "each refusal says what's wrong" {
  check_script("""
    ann> store 1 at 1
    Oats are free at the rim. Leave your store further down.
    ann> go spring
    From rim you can go to: juniper, overlook.
    ann> pack mine mine
    The post office has no more mail for you to take to mine.
    ann> go juniper
    ann goes down to juniper, with 11 oats left.
    bob> go juniper
    bob goes down to juniper, with 11 oats left.
    ann> pack mine
    Mail is packed at the rim.
    ann> deliver
    You have no sack for juniper.
    ann> buy 1
    There's no store here.
    ann> buy 1 from bob
    They have no store here.
    ann> buy 1 from dan
    Nobody in this game has that name.
    ann> store 3 at 1
    ann stores 3 oats at juniper, at 1 coin an oat.
    bob> buy 4
    That store has only 3 oats.
    bob> buy 2
    There's only room for 1 on your mule. An oat weighs 1, and a sack 2.
    """)
}
