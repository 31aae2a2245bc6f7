# Oats for the Canyon

Rival mail carriers lead mules down a canyon, and each mule eats from the same load that carries the mail. One load won't get you to the bottom and back, so you leave feed along the trail, where anyone may buy it. This is a TCP server for tables of one to six players.

## Running it

    stet build
    tmp/main --listen 127.0.0.1:9000

Connect with any line-by-line client, such as `nc 127.0.0.1 9000`. Type `join NAME`, or `join NAME TABLE` for a table of your own, and `start` once everyone is seated. `help` lists the commands. There are no accounts, and games are kept only in memory.

## Playing

    depth 0           rim
                     /   \
          1    juniper   overlook       pays 4, or 6 if you're first
                /    \   /    \
          2  mine    spring   fort      pays 9, or 13 if you're first
               |     /    \    |
          3  echo  cave   terrace       pays 18, or 24 if you're first
                \   /       |
          4    narrows    dunes         pays 34, or 42 if you're first
                     \    /
          5          bottom             pays 60, or 70 if you're first

- The most coins after 30 days wins. Each day you may `go` one step, `deliver`, `store` oats at a price of 1 to 10, or `wait`. With rivals at the table, a turn is skipped after two minutes.
- A mule carries 12. Each sack that you `pack` weighs 2, and the rest is filled with free oats as you leave the rim. A step down eats 1, and a step up eats 2.
- You have one sack for each place. Delivering it earns a receipt, which becomes coins at the rim. Everyone who delivers on the day of a place's first mail counts as first.
- You can `buy` from any store where you stand, even on credit, and your own oats cost nothing. Like `pack` and `abandon`, it doesn't use your turn.
- Everyone is warned when a carrier is counting on a store to get home. A step that would strand you is held back until you add `anyway`.
- If you're stranded, `wait` for someone to leave feed, or call for a `rescue`, which costs 5 coins and your receipts.

To try it alone, paste these lines. They stock the spring, and then use that feed to earn 70 coins at the bottom.

    join ann
    start
    go juniper
    go spring
    store 5 at 10
    go juniper
    go rim
    pack bottom
    go juniper
    go spring
    buy 2
    go cave
    go narrows
    go bottom
    deliver
    go dunes
    go terrace
    go spring
    buy 3
    go overlook
    go rim

A rival who bought one of those oats while you were at the bottom would leave you stranded.

## What's proved

These hold for every call that returns:

- Every oat issued is carried, stored or eaten.
- No mule exceeds its load, counting oats and mail.
- The game finds a carrier stranded exactly when no route home works with the feed in the stores. That covers routes of any length, including those that go downhill first or ferry feed between stores. It ignores prices, the days left and the load limit, so none of those can get anyone called stranded.
- Oats leave a store only in a purchase, which moves the store's price for each oat from the buyer to the owner, and changes nobody else's coins.
- A deeper delivery always pays more than a shallower one, whoever was first.
- A move for a seat that's out of turn is refused, and a refused move changes nothing in the game.

The rest is only tested: that a real mule can follow the way home that's shown within its load, the warnings before a stranding, the choice of seller, cashing receipts, the order and timing of turns, the scores, and everything between the socket and the game, such as parsing, seating and wording. Indexes and arithmetic that aren't proved safe are checked at run time, where a failure ends only that connection.

## The code

| In src/ | Holds |
|-|-|
| trail | the map, and what steps eat and mail pays |
| route, proofs/route | the search for a way home, and why it misses none |
| canyon | mules, stores and coins |
| game | turns, warnings and the winner |
| command, news, view | what players type and read |
| party, lobby | one table's players, and all tables and outboxes |
| talk, main | one connection, and the listener |
