# Reviews

## 2027-01-08, second review, at e481612

I found no new bug. The code hasn't changed since the review below, so its bug and its five points are still open. I ran its input again, and gus still packs for juniper.

### For the owner to decide

Neither is counted as a bug. Both fall under README.md's warning about strangers, and its advice to choose a table name of your own.

1. **A stranger who keeps reconnecting can flood a player off the server.** The limit of 20 lines a second is for each connection, and a new one may send 100 at once. Between seasons, a stranger joined ann's table, seated and dismissed a bot 49 times, quit, and did it again, one connection at a time. Ann was reading at 1 Mbit/s. In under four seconds she got `You fell too far behind. Goodbye.`, and lost her seat. This was on loopback, where reconnecting is far quicker than on a real network. A player who read at full speed stayed, though she was sent 29 MB in five seconds.
2. **One player alone can keep everyone else from the default table.** After `join ann` and `start`, anyone else's plain `join bob` is refused, with a hint to name another table. The only person at a table is never skipped, so that lasts until she finishes, leaves or is silent for an hour. README.md's two sample games both leave the default table like that.

### What I tried

All of it was on the built server, over TCP, and mostly where the review below says that it didn't look.

- **Spoiling bots' trips.** About 21,000 seasons in which people sought out bots' feed and bought it, checked against a model that I wrote separately. They held about 3,100 tows of bots, 7,400 ambushes and 10,700 purchases from a rival by a fair bot. A bot that stayed stranded was towed on its fourth turn, and never after day 25. Each ambush was the cheapest, none was missed, and no fair bot bought while its own oats would do.
- **The way home,** in the same seasons. About 350,000 prompts showed one, of which 5,100 needed a sack abandoned, 19,400 were longer than the straight climb, and 25 said how much to buy. Their lengths, sacks and first purchases were right, and so were the warnings of the season's end.
- **The hour of silence, on the real clock.** It closed a visitor, a lone player, and an away player who was being sent news all the while. That player's turn passed on, and they stayed in the scores. A line whose halves were sent 25 minutes apart worked.
- **"A table with no rewards plays just as before."** 3,160 seasons with bots gave the same text as the server at ccd3947, before rewards. In half of them, rewards had been set and then removed.
- **The worst rewards for bots.** A search over sets of any size, in about 185,000 seasons, got a lone bot of either kind no lower than 131 coins, and the poorest of five no lower than 108. A search for two that make all the same deliveries on the same days found none.
- **Coming and going.** Sixty clients at once shared twelve tables for four minutes, and left about 5,700 times during a season, by `leave`, `quit`, hanging up, half a line or too long a line. No table stalled, and the scores were in the right order. At 3,000 tables, one of two players hung up at the same moment, and each of the others got their turn.
- **Long and odd connections.** Two tables played 1,550 seasons each over 40 minutes, and the server stayed under 4 MB. I also tried CRLF, closing the sending side after a pasted season, lines after `quit`, and names such as `from` and `ruthless`.

Not seen: no bot ever had to abandon a sack, here or in the review below, so that rests on its tests and proofs.

## 2027-01-08, at 7beb8b0

One small bug, in how bots choose their mail. I found none in oats, coins, rewards, stranding or turns.

### Bug: at a table with rewards, a bot packs just the sack that its rival is carrying

**Input.** Send these lines, and then `wait` 16 times:

    join ann
    bot cy
    bot di
    bot ed
    bot flo
    bot gus
    reward narrows 17
    start
    wait

**The right answer.** Gus packs something other than cy's mail on day 17. Each has reached its first goal, the bottom, and has delivered nothing else. The last line of NOTES.md says that such a bot "doesn't choose just the sacks that a rival is carrying".

**What it did.** On day 17, `cy packs mail for juniper` is followed by `gus packs mail for juniper`. Both deliver there on day 18 and store 7 oats there on day 19. They only part on day 21.

The like happened in 1,996 of 16,432 seasons with random rewards and two to five bots. It does little harm: I saw no two bots make all the same deliveries on the same days, which is what the rule is there to prevent.

### For the owner to decide

None of these is counted as a bug.

1. **Some rewards from 0 to 30 are refused, and so are some removals.** At a new table, `reward juniper 3` and `reward echo 10` are refused. After `reward bottom 30` and `reward dunes 30`, so is `reward bottom 0`, though the ticket says that 0 removes a reward. This is the open question in NOTES.md.
2. **One reward seldom changes a lone bot's play,** though the ticket's complaint is that bots don't vary. Of the 107 single rewards that are accepted, 6 change the deliveries of a fair bot in the second seat, and all 6 are at dunes. In the first seat, 34 do. So with `reward narrows 17` or `reward echo 9`, the bot that ann has just seated delivers just as it always did.
3. **Rewards can make a bot poorer.** Against a person who waits, cy earns 142 coins. After `reward terrace 1` and `reward fort 4` it earns 131, though its usual trips would now earn 143. That's still above the 110 that NOTES.md asks for.
4. **A stranger can undo a table's settings.** Between seasons, eve joined ann's table, removed her reward, dismissed her bot and started the season. When ann left, she couldn't sit down again until it was over. README.md warns that anyone who knows a table's name can pester it, and everyone knows the table that a plain `join NAME` uses.
5. **Debt can decide the winner.** Bob, with no coins, bought 9 of ann's oats at 10 and hung up. She won with 90 coins and no deliveries. README.md warns of one person with two seats, but a friend can do it too.

### What I tried

All of it was on the built server, over TCP.

- 2,426 random seasons of people and bots, most with rewards, against a model of the rules that I wrote separately. It checked the figures in the news, `look` and the scores, the warnings and the way home, and bots' purchases, ambushes and tows. Few of these seasons needed a sack abandoned to get home, and in none did a bot abandon one.
- About 100,000 seasons of bots against people who wait, with mixed tempers and orders of play. They included every set of one or two rewards that's accepted, with one fair bot and with five. Where all the bots were fair, none earned too little, was stranded or paid a rival.
- The edges of `reward`, odd numbers and names, capitals, tabs, bytes that aren't text, and lines of 1,024 and 1,025 bytes.
- `reward` and `start` at once (300 times), a stranger, a reset connection, a client that never reads, a shutdown during a season, and 300 tables of five bots at once.
- Two turns running out on the real clock, being away, and coming back. I didn't wait out the hour of silence.
