# Notes

## Open questions about the spec
None.

## Rules that must always hold
1. Every oat issued is on a mule, in a store or eaten. Oats are issued only as I leave the rim, and a step eats just what its path does.
2. My mule never carries more than its load, counting oats and mail together.
3. I'm called stranded only when no route home works with the feed now on the trail.
4. Everyone is told when I become at risk or stranded. The way home that I'm shown works, and no way that's just as short spares more sacks.
5. My coins change only by a purchase, by cashing receipts or by a tow. Only I set my prices, and whoever buys from my store pays me that price for every oat.
6. A deeper delivery always pays more than a shallower one, counting rewards, whoever was first.
7. My delivery pays just what `look` showed for that place at that moment, and rewards never change during a season.
8. The winner has the most coins of everyone who began the season.
9. Nobody moves on my turn, and nobody can hold up the game by leaving or going silent. I'm skipped early only while I'm away and another person at the table isn't.
10. Nothing that others type or do between seasons costs me my seat, if I read at 1 Mbit/s.
11. A bot plays by my rules. It never makes a move that I'd be refused, and never holds up the table.
12. A bot is stranded, or too late to cash its receipts, only through someone else's purchase. If it stays stranded, it waits three turns and is towed on the fourth, unless that's after day 25.
13. A fair bot buys my oats only when its own can't get it home by the end of day 30, with or without receipts. Only a purchase of its oats can bring that about.
14. At a table with rewards, a bot past its first goal never packs just the sacks of a rival who has made the same deliveries, even for a trip to stock the trail, and even if that rival has left. Packing no mail is never copying. The order of sacks or deliveries doesn't matter, and abandoning a sack isn't a delivery.
15. A table never forgets or alters what a bot remembers between its turns.

## Other rules that a player would notice
**On the trail**
- A carrier has one store at each place. Adding to it sets the price of all of it, and there are no stores at the rim.
- A purchase is from one store, and is refused whole if the store has too few oats or they don't fit. The owner keeps the payment even if the buyer's debt is never made good.
- `pack` replaces the sacks on the mule.
- A rescued carrier keeps their oats and sacks. The ranger doesn't come for someone who is only late, even if a rival's purchase made them so.
- The way home that's shown needn't be the cheapest. A turn spent delivering or storing counts toward a way's length.
- Below the rim, the prompt warns of the season's end once there's at most one turn to spare. Before that, it names each step that could leave no time to get home.

**At a table**
- Nobody can join a table during its season. Anyone seated can start one.
- The scores run from most coins to fewest, with the earlier seat first in a tie, and mark whoever has gone as `(left)`. Carriers with equal coins share the win.
- In a table's next season, the first of those who are still seated goes last.
- A player who is away when a season ends stays so until they type something, or the next season begins.
- A reward that's refused for depth is answered with two places that would clash. `reward rim 0` is refused like any reward there. Setting a reward to what it already is, even 0, is accepted and announced.
- The map's line of rewards is never wrapped, and someone who isn't seated sees none.
- Only accepted lines count toward a table's limit on changes, and a line that's wrong in some other way gets that refusal instead. While a stranger keeps a table busy, its own players' changes are refused too.

**Typing**
- Names of players, bots and tables are up to 16 letters or digits, and case is ignored everywhere.
- Words after a command that takes none get it refused, with its own hint, such as `Try: deliver`.
- A connection is closed after a line over 1,024 bytes, or 64 KB of backed-up output. After a burst of 100 lines, it's slowed to 20 a second.

**Bots**
- A bot is marked `(bot)` or `(ruthless bot)` in the roster, in `look`'s list of carriers and in the score lines, and nowhere else. Its turn is announced like anyone's.
- Against a person who only waits, one bot earns at least 110 coins, and five fair bots earn at least 60 each.
- A fair bot abandons sacks or goes a longer way sooner than buy a rival's oats.
- Between purchases that would strand a rival at equal cost, a ruthless bot takes the fewest oats, and then the earlier seat's. Its own oats cost nothing, it abandons no sack to make room, and other bots are rivals too.
- A bot that has lost its feed pays whatever it costs to get home. If it has a way home but no time for it, it waits.
