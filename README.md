# Oats for the Canyon

Oats for the Canyon is a game that you play by typing lines in a terminal. Rival mail carriers lead mules down a canyon, and each mule eats from the same load that carries the mail. One load won't get you to the bottom and back, so you leave feed along the trail, where anyone may buy it. This program is its TCP server, which hosts tables of one to six players, who may be people or bots.

## A first game

Build the server and start it:

    stet build
    tmp/main --listen 127.0.0.1:9000

In another terminal, connect with any line-by-line client, such as `nc 127.0.0.1 9000`. Then type or paste these lines, which carry one sack down a step and bring the pay home:

    join ann
    start
    pack juniper
    go juniper
    deliver
    go rim

The server shows you the map, and a prompt for each day. Between the prompts, it tells you what happened:

    ann packs mail for juniper, leaving room for 10 oats.
    ann goes down to juniper, with 9 oats left.
    ann brings the season's first mail to juniper: a receipt for 6 coins.
    ann climbs to rim, with 7 oats left.
    ann cashes receipts for 6 coins, and has 6.

You have 27 days left to earn more. `help` lists the commands, `rules` explains the game, and `quit` hangs up.

## Playing

    depth 0           rim
                     /   \
          1    juniper   overlook       pays 4, or 6 if you're first
                /    \   /    \
          2  mine    spring   fort      pays 9, or 13 if you're first
               |     /    \    |
          3  echo  cave   terrace       pays 18, or 24 if you're first
                \   /       |
          4    narrows    dunes         pays 34, or 42 if you're first
                     \    /
          5          bottom             pays 60, or 70 if you're first

- The most coins after 30 days wins. Each day you may `go` one step, `deliver`, `store` oats at a price of 1 to 10, or `wait`. With other people at the table, a turn is skipped after two minutes.
- If two of your turns run out with no line from you in between, you're *away*. While a person at the table isn't, your turns are skipped within two seconds, as a `wait`. If every person is away, turns last two minutes, and the only person at a table is never skipped.
- Type anything but a blank line to be back, though that restarts no turn's clock. While away you keep your seat, mule, stores and score, but an hour of silence still closes your connection. A season begins with nobody away.
- A mule carries 12. Each sack that you `pack` weighs 2, and the rest is filled with free oats as you leave the rim. A step down eats 1, and a step up eats 2.
- You have one sack for each place. Delivering it earns a receipt, which becomes coins at the rim. Everyone who delivers on the day of a place's first mail counts as first.
- You can `buy` from any store where you stand, even on credit, and your own oats cost nothing. Like `pack` and `abandon`, it doesn't use your turn.
- Everyone is warned when a carrier is counting on a store to get home. A step that would strand you is held back until you add `anyway`. One that may leave no time to get home is only warned of.
- If you leave or lose your connection, you can't return to that season. But your stores still pay you, and you can still win.
- If you're stranded, `wait` for someone to leave feed, or call for a `rescue`, which costs 5 coins and your receipts.

To try a deep trip alone, quit any game that you're in, connect again and paste these lines. They stock the spring, and then use that feed to earn 70 coins at the bottom.

    join ann
    start
    go juniper
    go spring
    store 5 at 10
    go juniper
    go rim
    pack bottom
    go juniper
    go spring
    buy 2
    go cave
    go narrows
    go bottom
    deliver
    go dunes
    go terrace
    go spring
    buy 3
    go overlook
    go rim

A rival who bought one of those oats while you were at the bottom would leave you stranded.

## Rewards

A table can make some places worth more. Between seasons, anyone seated can type `reward PLACE COINS`, with 0 to 30 coins, for any place but the rim:

    reward bottom 20
    reward echo 5

- Every delivery there pays that much more, first mail or not, whoever makes it. The reward is part of the receipt, so it's cashed at the rim and lost in a tow.
- A new reward replaces the place's old one, and 0 removes it. Rewards stay for the table's later seasons, and go when it does.
- The PAYS column of `look` includes them. The map keeps its figures, and gains a last line such as `Rewards: echo +5, bottom +20.`
- A deeper delivery still has to pay more than a shallower one, so a reward is refused if first mail at one place would pay as much as later mail at a deeper one. On its own, a reward can be up to 2 coins at depth 1, 4 at depth 2, 9 at depth 3, 17 at depth 4 and 30 at the bottom. For more, raise the deeper places first, and lower them last.

## Bots

A bot is a carrier that the server plays. To start a season against one, type:

    join ann
    bot cy
    start

- Between seasons, anyone seated can type `bot NAME`, `bot NAME ruthless` or `dismiss NAME`. A bot takes one of the six seats, stays for later seasons, and can win. The table and its bots go when the last person leaves.
- Bots make only moves that you could type. They move at once, so you can paste lines ahead, and they don't count for the clock.
- They stock the trail at 10 coins an oat, and race you for first deliveries. Left alone, one earns about 140 coins.
- They count rewards when they choose their trips, though the first place that a bot makes for depends only on its seat. After that, at a table with rewards, it never packs just the sacks of a rival who has made the same deliveries.
- A *fair* bot relies on its own oats, and takes them back even if you're counting on them. It buys yours only when someone has bought its feed, and what's left can't get it home in time.
- A *ruthless* bot also buys from anyone when that suits its trip. If one purchase would strand a rival for less than their receipts, it begins its turn with the cheapest such purchase.
- A bot never strands itself or leaves itself too few days, but your purchase can. It then gets home on anyone's feed if it can, abandoning sacks as needed. If it's stranded, it waits three turns and calls for a tow on the fourth, unless that's after day 25.

## Playing with friends

Each of you connects and types `join NAME TABLE`, with the same name for the table. A plain `join NAME` sits you at a table that everyone shares. Anyone can type `start` once you're all seated. Games are kept only in memory, so they end when the server stops.

There are no accounts or passwords. One person with two seats can hand themselves coins, and anyone who knows a table's name can sit at it or pester it. So friends should choose a table name of their own.

So that nobody can be flooded out of their seat, a table takes at most 120 changes at once between seasons, and then 30 a second, from all connections together. A change is a `join`, `bot`, `dismiss` or `reward`. One too many does nothing, and only its typist is told: `That table is busy. Try again in a moment.` This limit holds back no other command, and no other table.

## What's proved

`stet prove` shows that the code follows these rules in every possible game, for every call that returns.

**Oats and mail**
- Every oat issued is carried, stored or eaten, and no mule exceeds its load, counting oats and mail.
- Oats are issued only to a mule that leaves the rim, and just fill its load. A step eats just what its path does, and the only other oats eaten are those that newly packed mail leaves no room for.
- No sack is paid for twice. A deeper delivery always pays more than a shallower one, whoever was first and whatever the table's rewards.

**Rewards**
- A receipt is for the place's pay plus its reward, which is the figure that `look` is given for that place at that moment.
- A table begins with no rewards, and each season uses its table's rewards. They never change during a season, and between seasons they change only when someone sets one.
- Unless the table is busy, a reward of 0 to 30 coins is accepted exactly when it's between seasons, the place is below the rim, and every deeper delivery would still pay more than every shallower one. That goes for lowering or removing a reward too.
- A new reward replaces that place's old one, and changes nothing else. A refusal changes nothing.

**Stores and coins**
- A store has the price that its owner last named there, and nothing else changes it.
- Oats leave a store only in a purchase, which moves that price for each oat from the buyer to the owner.
- The seller is the owner whom the buyer named. Otherwise it's the buyer's own store, or else the cheapest, with the earlier seat winning a tie.
- Coins change only by a purchase, by cashing receipts at the rim or by a tow, and by just the right amount.
- The winners are just those with the most coins of everyone who began the season, whether or not they've left.

**Getting home**
- The game finds a carrier stranded exactly when no route home works with the feed in the stores. That covers routes of any length, including those that go downhill first or ferry feed between stores. It ignores prices, the days left and the load limit, so none of those can get anyone called stranded.
- Otherwise it finds a shortest way home, and how many sacks must be abandoned to make room for its feed. That way works if nobody else takes the feed, and no way that's just as short keeps more sacks.
- A warning names just the places with feed on that way.
- A carrier who is called safe can get home without any store.
- The news of a move names everyone still playing who has just become stranded, at risk or safe, and is never wrong about which.
- A step is held back for stranding exactly when it would leave no route home and you didn't add `anyway`.

**Turns**
- Your move is accepted exactly when it's your turn and the rules allow it (they're in src/game_rules.stet). It does what you asked and leaves rivals' mules alone, and a refused move changes nothing.
- Every move but `pack`, `buy` and `abandon` passes the turn to the next carrier who is still playing, and so does leaving on your turn. The season lasts 30 days, unless every person leaves.
- During a season, the table only ever waits for a person who is seated. Bots never take a person's turn, or touch their mule.
- A turn's clock restarts only when the turn passes on.
- When the clock is checked, your turn is skipped exactly when you've kept another person waiting for two minutes, or you're away and another person at the table isn't. A skip is a `wait`, and you keep your seat.
- You're away exactly when two of your turns have run out since the season began, or since your last line if that's later. Coming back changes nothing else, and a bot is never away.

**Bots**
- A bot is seated or dismissed only between seasons, and a person is never dismissed. The season and the bots go when the last person leaves.
- A bot's moves go through the same rules as a person's, and none that it makes is refused.
- A bot's own turn never strands it. If it could get home by day 30 with the feed on the trail, it still can after its turn. On a trip, it makes sure of this and the next rule by trying each turn on a copy of the game, and it heads home if the turn won't do.
- If a fair bot could get home by then on its own oats, it still can after its turn. It buys a rival's only at a moment when it can't.
- If one purchase that fits on its mule would strand a rival who is still playing, for less than their receipts, a ruthless bot finds the cheapest such purchase. Otherwise it finds none. That it then begins its turn with it is only tested.
- A stranded bot stays where it is for three turns in a row, and is towed on the fourth, unless that's after day 25.
- A table never forgets or alters what a bot remembers: its temper, its trip and its count of stranded turns. The bot begins each turn with just what its last one left, whatever anyone has done at the table in between.

## What's only tested

The proofs cover one table, from a command that has been understood to its effect on the game. They take the map, the pay and numbers such as the load of 12 from the code, and tests hold those to this page. The rest is only tested, by `stet test --scripts`.

- **Typing.** Tests check that the price or reward you type is the one that the game is given, and that your table hears of every line that isn't blank.
- **What you read.** Tests check the wording of the news, prompts, map, board and scores, and the names and figures in them. They check that you're warned again when a shortfall changes, and that you're warned of the season's end.
- **Following the way home.** Its proof uses a simpler model of a mule. So tests type its purchases and steps, and check that they get you home with no more sacks abandoned than need be. They also check that the prompt says how much to buy, when buying all that fits would spoil the way.
- **Tables.** Tests cover joining and starting, who hears what, being told who is away or back, and giving up a seat when a connection ends. They check that only someone seated can set a reward, and that rewards go with their table.
- **Bots' choices.** Tests check what bots earn, that rewards sway their trips, that they don't pack a rival's sacks, and that no two fair bots make all the same deliveries on the same days. They check how a ruthless bot chooses between purchases of equal cost, and that five bots move in under half a second.
- **Clocks and limits.** Tests show that the clocks are checked every second, and that the limits on a connection and on a table's changes hold. They check that a change which is refused is undone, and that strangers can't flood out someone who reads at 1 Mbit/s.

How a bot plays is proved one turn at a time, and so is that its table carries its memory from each turn to the next. That the server keeps each table from one line to the next is only tested, and one of those tests counts a stranded bot's three turns and its tow.

It isn't proved that a call ends or doesn't panic. Indexes and arithmetic that aren't proved safe are checked at run time, as are that a seat exists and that a client sits down only once. A failure there ends only that connection, or that attempt to skip a turn. That goes for a bot's turn too, which is part of the line or the skip before it.

## The code

| In src/ | Holds |
|-|-|
| trail | the map, and what steps eat and mail pays |
| rewards | what a table adds to that pay |
| route, proofs/ | the searches for a way home and for one that fits the load, why they miss none, and what keeps a way home in time |
| canyon | mules, stores and coins, and the moves that change them |
| canyon/ | planning the way home, for everyone (planning) and for bots alone (bot_planning) |
| game, game_rules | turns, warnings and the winner, and the rules that they're proved to follow |
| bot, bot_rules | a bot's turn, and the rules that it's proved to follow |
| trip, homeward | the trips that a bot chooses among, and how it gets home when one is spoiled |
| command, news, view | what players type and read |
| party | one table's state, and what's always true of it |
| party/ | a file for each of a table's jobs (seating, rewards, turns, clock, away and bots), and the rules that they're proved to follow (turn_rules and bot_rules) |
| lobby | all tables, the limit on their changes, and outboxes |
| talk, main | one connection, and the listener |
| scenes/ | tests that run the whole server on a simulated network and clock, with a file for each subject |
| main.tests, helpers.tests | the helpers that those scenes share, and those that any test can use |

Each other .tests file tests the module that it's named for. Outside src/, test/run.stet plays on the built server, and proofs/ keeps the proofs that took a long search.
