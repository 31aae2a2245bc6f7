# Notes

## Open questions about the spec
- **Can a lack of money strand a carrier?** The spec speaks only of feed, and lets anyone buy. So a buyer may go into debt, the owner is paid in full at once, and prices play no part in who is stranded.
- **Should a debt that's never paid count toward a win?** Today it does. One person with two connections can store 9 oats at 10, buy them with the second and leave, and so has 90 coins on day 3, when the bottom pays 70. Limiting credit would stop that, but then money could strand a carrier.
- **Can a lack of time strand a carrier?** No, since the spec speaks only of feed. A route home counts even if the season would end first, and there is a separate warning for that. But a rival's purchase can lengthen the way so much that this warning comes too late, and the ranger still won't come.
- **Should the way home that's shown spare the mail?** Today it's the first shortest one that's found. It may need a sack abandoned when another way, even one as short, doesn't.
- **What becomes of a stranded carrier?** The spec doesn't say. They stay in the game, and may wait for someone to leave feed, or pay the ranger for a tow.
- **How does a game end?** The spec doesn't say. It lasts a fixed number of days, and the most coins wins.
- **Should a lost connection forfeit the season?** Today it does, even for a leader who has made their last move. The alternative is to keep them in the scores, or let them return.
- **How much may strangers get in the way?** Anyone who names a table may sit at it and start it. One player can hold the default table for as long as they like, and a silent one costs their rivals two minutes a day for up to an hour. The pace is for each connection, so many together can flood a table between seasons by joining and leaving. The alternatives are passwords, unseating after a few skipped turns, and a pace for each address.

## Rules that must always hold
1. Every oat issued is on a mule, in a store or eaten.
2. My mule never carries more than its load, counting oats and mail together.
3. I'm called stranded only when no route home works with the feed now on the trail.
4. Whoever buys from my store pays me my price for every oat.
5. A deeper delivery always pays more than a shallower one.
6. Nobody moves on my turn, and nobody can hold up the game by leaving or going silent.
7. My coins change only by a purchase, by cashing receipts or by a tow, and only I set my prices.
8. Oats are issued only as I leave the rim, and a step eats just what its path does.
9. Everyone is told when I become at risk or stranded, and the way home that I'm shown works.

## Other rules that a player would notice
- Oats on a rival's mule aren't feed on the trail, so they never count toward a route home.
- The way home that's shown is a shortest one, and not the cheapest. If its feed won't fit beside the mail, the prompt says how many sacks have to go.
- Below the rim, the prompt warns of the season's end once there's at most one turn to spare. Before that, it names each step that could leave no time to get home. Such a step isn't held back.
- A carrier has one store at each place. Adding to it sets the price of all of it, and there are no stores at the rim.
- A purchase is from one store, and is refused whole if the store has too few oats or they don't fit. Between equal prices, the earlier seat sells.
- `pack` replaces the sacks on the mule, and the mule eats any leftover oats that no longer fit.
- A rescued carrier keeps their oats and sacks.
- A refused command doesn't use the turn, and free actions don't extend its time.
- Carriers with equal coins share the win. In the table's next season, the first of those who are still seated goes last.
- Whoever leaves or loses their connection can't return to that season or win it. Their stores stay on sale, and still pay them.
- Nobody can join a table during its season. Anyone seated can start one.
- Names of players and tables are up to 16 letters or digits, and case is ignored everywhere.
- A connection is closed after an hour of silence, a line over 1,024 bytes, or 64 KB of backed-up output. After a burst of 100 lines, it's slowed to 20 a second.
