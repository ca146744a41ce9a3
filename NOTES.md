# Notes

## Rules that must always hold
1. No point moves farther than the limit.
2. Pinned points and paths never move.
3. A wall that two houses share, or that a path runs along, stays shared, whichever way the map is turned.
4. An angle that's far from square is never forced.
5. Squaring never makes a building cross a building or a path.
6. A group that's left alone keeps its exact coordinates, and is listed. It has only selected buildings, and no selected building that's attached to it is missing.
7. No building's area changes by more than a quarter.
8. A corner or a path that's snapped to a wall, and a corner that's snapped to a path, is still on it after squaring, whichever way the map is turned. A building's own walls don't count.
9. Squaring never narrows an alley or a footpath to less than was asked for, and one that was already narrower gets no narrower, whichever way the map is turned. That is, every gap ends up at least what's wanted or what was traced, whichever is less.
10. A building that isn't selected keeps its exact coordinates, even at a corner that it shares with one that is.
11. A group that's moved ends up squarer than it was traced. Fewer of its buildings wobble, or as many do and the sum of the squares of their wobbly corners' errors is smaller.
12. Squaring again doesn't walk a wall off its roof for next to no gain. README.md says which moves are worth making.

## Other rules
- **Groups.** Buildings are attached if they have a corner at the same place, even under two indexes. Such corners move together, and a pin or a path's point at that place holds them all.
- **Turns.** Groups take turns in the editor's order, and each has to clear the others where they then are. So the first may use up an alley's spare width. One that's blocked, or that gave way, tries again if a building in its way is squared, and keeps its first answer if that was squarer. Two that block each other, with no gap to keep, are both left alone.
- **How square a group gets.** A group is made as square as the rules above allow, and isn't left alone for needing more. One that nothing holds, and whose corners were all meant to be square or straight, comes out square if the limit is ample and rules 5 and 7 allow it, though a bent row of 100 rooms takes several calls. Rule 11 outranks finishing a house in later calls, so with a limit of 10 mm or less, a group can rarely stop short of square, and have no room.
- **What was meant.** Which corners were meant to be square is judged before the move, for rules 11 and 12 too.
- **Angles.** No angle changes by more than half the tolerance, unless it's moving toward the square or straight that was meant, and no wobble grows past the tolerance. Where either would happen, a wall at that corner isn't squared at all, and the rest of the group is. So a house can get `NoRoom` though it could be a little squarer. Only if that answer moves and isn't worth it may the wall be turned part of the way.
- **Curves.** Three or more gentle corners in a row (under 40° each) are a curve if their sides' headings differ by more than twice the tolerance. So is a whole outline that never turns by 60°. A curve's corners stay put, and attached houses are squared to them. So does the corner at each end of it, unless that was meant to be square, and then the curve's last angle may give a little.
- **Steps.** A short step in a wall keeps nine tenths of its length, if shrinking further would keep its house from being square.
- **Broken outlines.** An outline that passes through itself at a corner, or goes around twice, crosses itself. One that only touches itself, or goes in around a courtyard and out again, doesn't.
- **Traced crossings.** A crossing that was traced doesn't stop a group, as long as it stays between the same two sides or goes away.
- **Walls exactly in line.** A wall that lies exactly along another wall or a path stays put however short the overlap is, unless they have the same two ends. That goes for two walls of one building too, but the 2 mm that README.md allows doesn't.
- **Touches.** A corner that misses a neighbour's corner by up to 2 mm touches both of the walls there, so three corners of each building stay put. One that's near its own building's wall touches it if a neighbour shares that wall or that corner. A path with only one point can touch a wall.
- **Wanted gaps.** Half of an odd clearance is rounded up, as half of a width is. A path with a width of 0 wants no gap, whatever the clearance. Where no gap is wanted, a wall may end up a millimetre from a path or a neighbour.
- **Giving way.** A group that would come too close to something, or cross something that it has a gap to keep from, gives way by no more than its gaps call for, and a millimetre or two for rounding. If no corner could then move by more than a millimetre each way, it has no room. Where a gap keeps it from being square, the houses at the tight spot keep the wobble so that the others needn't, unless that would leave the group wobblier than it was traced.
- **Rounding.** An editor that rounds the answer to a grid coarser than a millimetre can undo the guarantees by as much as it rounds.
