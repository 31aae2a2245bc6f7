# Notes

## Open questions about the spec
None.

## Rules that must always hold
1. Every oat issued is on a mule, in a store or eaten.
2. My mule never carries more than its load, counting oats and mail together.
3. I'm called stranded only when no route home works with the feed now on the trail.
4. Whoever buys from my store pays me my price for every oat.
5. A deeper delivery always pays more than a shallower one, counting rewards, whoever was first.
6. Nobody moves on my turn, and nobody can hold up the game by leaving or going silent.
7. My coins change only by a purchase, by cashing receipts or by a tow, and only I set my prices.
8. Oats are issued only as I leave the rim, and a step eats just what its path does.
9. Everyone is told when I become at risk or stranded, and the way home that I'm shown works.
10. I'm skipped early only while I'm away and another person at the table isn't.
11. The winner has the most coins of everyone who began the season.
12. I'm never told to abandon more sacks than some way home that's just as short needs.
13. A bot plays by my rules. It never makes a move that I'd be refused, and never holds up the table.
14. A bot is stranded, or too late to cash its receipts, only through someone else's purchase.
15. A fair bot buys my oats only when its own can't get it home in time.
16. My delivery pays just what `look` showed for that place at that moment.
17. Rewards never change during a season.
18. A table with no rewards plays just as it would if there were no such thing.
19. Nothing that others type or do between seasons costs me my seat, if I read at 1 Mbit/s.
20. At a table with rewards, a bot past its first goal never packs just the sacks of a rival who has made the same deliveries.
21. A bot that stays stranded at a table waits three turns and is towed on the fourth, unless that's after day 25.
22. A table never forgets or alters what a bot remembers between its turns.

## Other rules that a player would notice
- A buyer may go into debt. The owner is paid in full at once, and keeps the payment even if the debt is never made good.
- Neither money nor time strands anyone. A route home counts whatever its feed costs, and even if the season would end first.
- A stranded carrier may wait or pay for a tow. The ranger doesn't come for someone who is only late, even if a rival's purchase made them so.
- A season lasts 30 days, and the most coins wins.
- There are no accounts or passwords. Anyone who names a table may sit at it, and one person may take several seats.
- A player is away once two of their turns have run out of time with no line from them in between. Any line that isn't blank starts that count afresh, even one that's refused, and restarts no turn's clock.
- An away player's turn is skipped within two seconds, as a `wait`, while a person at the table isn't away. If every person is away, turns last two minutes. The only person at a table is never skipped, and a bot is never away.
- A player who is away when a season ends stays so until they type something, or the next season begins. That starts everyone's count afresh.
- An hour of silence closes the connection even of a player who is away, and they stay in the scores.
- Oats on a rival's mule aren't feed on the trail, so they never count toward a route home.
- Of the shortest ways home, the one that's shown needs the fewest sacks abandoned, and the prompt says how many. It needn't be the cheapest, and the warnings name its stores. A longer way is never shown, even to spare a sack, and a turn spent delivering or storing makes a way longer.
- If buying all that fits would spoil that way, because some has to be left for passing again, the prompt says how much to buy.
- Below the rim, the prompt warns of the season's end once there's at most one turn to spare. Before that, it names each step that could leave no time to get home. Such a step isn't held back.
- A carrier has one store at each place. Adding to it sets the price of all of it, and there are no stores at the rim.
- A purchase is from one store, and is refused whole if the store has too few oats or they don't fit. Between equal prices, the earlier seat sells.
- `pack` replaces the sacks on the mule, and the mule eats any leftover oats that no longer fit.
- A rescued carrier keeps their oats and sacks.
- Words after a command that takes none get it refused, with its own hint, such as `Try: deliver`.
- A refused command doesn't use the turn, and free actions don't extend its time.
- The scores run from most coins to fewest, with the earlier seat first in a tie. Carriers with equal coins share the win. In the table's next season, the first of those who are still seated goes last.
- Whoever leaves or loses their connection gets no more turns, and can't return to that season. Their stores stay on sale and still pay them, and they stay in its scores, marked `(left)`.
- Nobody can join a table during its season. Anyone seated can start one.
- Names of players and tables are up to 16 letters or digits, and case is ignored everywhere.
- A connection is closed after an hour of silence, a line over 1,024 bytes, or 64 KB of backed-up output. After a burst of 100 lines, it's slowed to 20 a second.
- Only accepted lines count toward a table's limit on changes, and a line that's wrong in some other way gets that refusal instead. While a stranger keeps a table busy, its own players' changes are refused too.
- Between seasons, anyone seated can seat or dismiss any bot. A bot takes the next of the six seats, under the usual rules for names, and stays for later seasons. The table goes with its last person, and so do its season and its bots.
- A bot is marked `(bot)` or `(ruthless bot)` in the roster, in `look`'s list of carriers and in the score lines, and nowhere else. Its turn is announced like anyone's.
- Bots move before the next line is handled, in under half a second even if there are five.
- Against a person who only waits, one bot earns at least 110 coins. Five fair bots earn at least 60 each, and no two make all the same deliveries on the same days.
- Only someone buying from a fair bot can leave it unable to get home in time on its own oats. "In time" means by the end of day 30, with or without receipts. It abandons sacks or goes a longer way sooner than buy a rival's oats, and may take back its own though a rival is counting on them.
- A ruthless bot may buy from anyone. As its turn begins, it makes the cheapest single purchase that strands a rival who is still playing and costs less than that rival's receipts. Its own oats cost nothing. Between equal costs it takes the fewest oats, and then the earlier seat's. It abandons no sack to make room for them, and other bots are rivals too.
- A bot that has lost its feed goes home if the feed on the trail and the days left allow it, whatever that costs. It buys from anyone and abandons sacks as needed. If it has a way home but no time for it, it waits.
- Between seasons, anyone seated can set a reward of 0 to 30 coins at any place but the rim. It's added to the receipt of every delivery there. Rewards stay for the table's later seasons, and go with the table.
- A reward is refused if first mail at some place would then pay as much as later mail at a deeper one, and the refusal names two such places. That goes for lowering or removing a reward too, so raise the deeper places first, and lower them last.
- `reward rim 0` is refused like any reward there. Setting a reward to what it already is, even 0, is accepted and announced.
- The map's line of rewards is never wrapped, and someone who isn't seated sees none.
- Bots count rewards in what a trip would earn. A bot's first goal still depends only on its seat.
- Rule 20 keeps two bots from playing alike. It covers every trip, even one to stock the trail, and rivals who have left. Packing no mail is never copying. The order of sacks or deliveries doesn't matter, and abandoning a sack isn't a delivery.
