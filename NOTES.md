# Notes

## Open questions about the spec
- **Can a lack of money strand a carrier?** The spec speaks only of feed, and lets anyone buy. So a buyer may go into debt, the owner is paid in full at once, and prices play no part in who is stranded.
- **Can a lack of time?** No, for the same reason. A route home counts even if the season would end first, and there is a separate warning for that.
- **What becomes of a stranded carrier?** The spec doesn't say. They stay in the game, and may wait for someone to leave feed, or pay the ranger for a tow.
- **How does a game end?** The spec doesn't say. It lasts a fixed number of days, and the most coins wins.

## Rules that must always hold
1. Every oat issued is on a mule, in a store or eaten.
2. My mule never carries more than its load, counting oats and mail together.
3. I'm called stranded only when no route home works with the feed now on the trail.
4. Whoever buys from my store pays me my price for every oat.
5. A deeper delivery always pays more than a shallower one.
6. Nobody moves on my turn, and nobody can hold up the game by leaving or going silent.
