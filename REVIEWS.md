# Reviews

## 2027-01-07, at 7130faf
I called the release crate from Rust, and judged its answers with separate geometry. I tried:
- over 200,000 shaky copies of known square shapes, some turned, pinned or given other tolerances
- 225,000 tight streets with paths, pins, selections, and several limits and clearances
- 246,000 houses and rows with a path's end, a path's only point or a shed just off a wall
- 1.4 million maps full of ties, duplicates and empty outlines, with options and coordinates up to their bounds
- 100,000 houses in rows, and up to 10,099 in one group, with a clearance and without

No call panicked or hung. In the streets, no gap between buildings was narrowed too far, and `narrow_gaps` was always exact. I found two bugs. In both, a house that could be squared isn't, and the reason that's listed is wrong.

Cases have the default options, and no paths, pins or selection, unless they say otherwise.

### Bugs
**1. A house that stands alone, with every corner within the tolerance, gets `NoRoom` or is only partly squared.**
- Input: points (250, 0), (5350, -150), (5250, 3200), (2650, 2750), (2350, 3700), (250, 3350), and building [0, 1, 2, 3, 4, 5]. It's an L whose worst corner is 9.5° off.
- Right answer: it's squared, and nothing is listed. It has no pin, neighbour, curve or odd angle, and NOTES.md says that a group is made as square as the limit allows. (0, 0), (5300, 0), (5300, 2900), (2600, 2900), (2600, 3500), (0, 3500) is square, moves no point over 321 mm, and changes the area by 2%.
- What it did: nothing moved, and the house was left alone with `NoRoom`, even with a limit of 5,000. With a tolerance of 15 it's squared.
- A milder input: the same outline at (-250, -100), (7700, -150), (7450, 1900), (5300, 1450), (4950, 5450), (150, 5400), whose worst corner is 7.3° off. It's within 391 mm of (0, 0), (7600, 0), (7600, 1700), (5000, 1700), (5000, 5700), (0, 5700). It came back partly squared, with four corners still off and the worst grown to 8.1°. A second call gave `NoRoom`.
- How often: with clicks that miss by up to 200 or 300 mm each way, and every corner within 10° of what was meant, 95 of 23,630 lone Ls were listed. So were 204 of 6,587 houses with a step of up to 600 mm in one wall, some for under a degree, and 6 of 24,817 with extra points along one wall. None of 38,410 rectangles was.

**2. With a larger limit, a row is refused for a crossing where it should give way.**
- Input: points (-140, -70), (-2260, 180), (-4680, 470), (-6900, 930), (-9250, 1080), (-760, -5710), (-3070, -5440), (-5350, -5260), (-7660, -4770), (-10030, -4490), (-3770, 430). Buildings [0, 1, 6, 5], [1, 2, 7, 6], [2, 3, 8, 7] and [3, 4, 9, 8], path [10], the selection [0, 1, 2], a clearance of 600 and a limit of 1,000. The path is 68 mm from building 1.
- Right answer: the group gives way and keeps the 68 mm, as README.md and NOTES.md say of one that would cross something that it has a gap from. It does so with a limit of 200, 500 or 600, where building 0 comes out square, and 1 and 2 partly squared. A limit of 1,000 allows each of those answers.
- What it did: nothing moved, and the group was left alone with `WouldCross(Path(0))`. A limit of 2,000 gives the same.
- How often: once in the 225,000 streets.

### For the owner to decide
The rules allow these, but each could hurt a mapper. "The house" is (0, 0), (6000, 0), (6400, 4000), (0, 4000).
- **A shared wall can slide off its roof for almost no gain.** On bug 2's map with the default limit, point 2 moves 499 mm. Building 1 loses 18% of its area, and building 2 gains 16%. With a limit of 200, no area changes by over 5%, and every angle comes out within 0.3° of the same. Should a move have to be worth its size?
- **One selected house stops another that it doesn't adjoin.** In a row of five, with the first wobbly and the last a bow tie, the selection [0] squares the first, and [0, 4] moves nothing. This is the second open question in NOTES.md.
- **A partly squared house can look worse than it was traced.** Take (-240, 240), (2790, -130), (5250, -90), (7670, -30), (-90, 3270), (2390, 3560), (5380, 3600), (7830, 3650), with buildings [0, 1, 5, 4], [1, 2, 6, 5] and [2, 3, 7, 6], and the selection [0, 1]. Building 1's worst corner goes from 5.4° off to 8.2°, and no house comes out square.
- **A near miss of a wall gets deeper, with nothing listed.** A path from (9000, 20) to (5997, 20) ends 5 mm inside the house. After squaring it's 174 mm inside, even with a clearance of 600.
- **A wall leaves a pin that's on it but in no outline,** such as a door. One at (6020, 200) ends up 154 mm inside the house, with nothing listed.
- **A wall that wanders is taken for a curve, with nothing listed.** In a rectangle whose front is (0, 0), (2000, 0), (3000, 100), (4000, 300), (5000, 400), (6000, 400), (7000, 300), (8000, 100), (9000, 0), (11000, 0), no turn is over 6°, and the report is empty.
- **One huge group takes minutes with a clearance.** I joined 100 rows of 100 rooms at one end, each room 3 m square, with 800 mm alleys and clicks that miss by up to 200 mm each way. That took 171 s with a clearance of 600, and 18 s with none. README.md gives two and a half times as long for its settlement. 100,000 such rooms in rows of ten took 26 s and 5 s.
- **Some passages aren't kept, as you've already settled.** With a clearance of 600, the alley between two buildings that overlap elsewhere went from 149 mm to 21, and was listed. The way into one building's own yard went from 543 mm to 415, and wasn't.
- **Only an alley's narrowest place is kept.** Pin the house's points 2 and 3, and put a square neighbour's wall along x = 6500. With a clearance of 600, an alley that went from 500 mm to 100 ends up about 100 all along. It's listed as 100.

## 2027-01-08, at 1927948
I called the release crate from Rust, and looked where the last review didn't. I tried:
- up to 20 calls in a row, on 66,000 small maps and on the demo's settlement
- 30,000 maps with their outlines reversed or closed, the map turned and shifted, or a far house added, which changed nothing that was listed, and with every feature entered twice
- over 500,000 houses, rows and blocks built from a known square answer: hemmed in, staggered, back to back, pinned or around a yard
- 200,000 huts, curves, bays, wings, courtyards and doubled clicks, and 60,000 houses inside another outline or with a path through or around them
- bad arguments, 16 threads at once, small stacks and 300,000 calls in one process
- the time taken with outlines of 2,000 corners, diagonal and densely clicked paths, and each option at its bounds

No call panicked or hung, and memory didn't grow. I found three bugs. The first ruins buildings, and the other two are slight.

Cases have the default options, and no paths, pins or selection, unless they say otherwise.

### Bugs
**1. Squaring again and again crushes a room to a sliver.**
- Input: points (100, 100), (2950, 50), (6050, -100), (9050, -50), (11950, -50), (-100, 4000), (3000, 4100), (6050, 3900), (9000, 3950), (12050, 4050). Buildings [0, 1, 6, 5], [1, 2, 7, 6], [2, 3, 8, 7] and [3, 4, 9, 8], and the selection [1, 2]. Apply the moves, and make the same call again.
- Right answer: the wall between the two rooms stays on its roof, since sliding it squares nothing. Each call keeps rules 1 and 7 by itself, but no owner would want the result. A mapper has reason to call again: both rooms are listed as partly squared, and README.md says that a second call can square more.
- What it did: every call slid points 2 and 7 farther east, and listed only "partly squared". Building 2 was 3 m wide. It had 84% of its area after one call, 68% after two, 51% after three and 8% after ten. The last nine calls took the worst corner from 1.5° off to 1.1°. It ended at 2%, or at 22% with a clearance of 600.
- How often: in 8,978 such rows, with clicks that miss by up to 100 or 200 mm each way, a room lost over a quarter within two calls in 57%, and over half within ten in 68%. It needs no selection: 5% of rows with random pins lost over half of a room in ten calls. So did a building in the demo's settlement, at 60 plots across with a clearance of 600.
- The last review saw the first call's slide, and left it for the owner to decide.

**2. With a clearance, a block is only partly squared, though it could be both square and clear.**
- Input: points (-3, 22), (4803, 32), (4863, 32), (9490, 42), (11, 4578), (4812, 4611), (9463, 4620), (13, -4062), (4833, -4086), (9521, -4056). Buildings [0, 1, 2, 5, 4], [2, 3, 6, 5], [0, 1, 8, 7] and [1, 2, 3, 9, 8], and a clearance of 600. The one gap is 59 mm, between buildings 1 and 2.
- Right answer: all four are squared, since NOTES.md says that a group is made as square as its limit and gaps allow. (0, 30), (4803, 30), (4863, 30), (9490, 30), (0, 4600), (4863, 4600), (9490, 4600), (0, -4070), (4803, -4070), (9490, -4070) is square, moves no point over 53 mm, and has a gap of 60.
- What it did: buildings 1 and 2 were listed as partly squared, up to 0.4° off. With no clearance, nothing is listed.
- How often: 5 of 13,634 back-to-back blocks were listed with a clearance, and 2 of 13,399 without.

**3. A staggered row that nothing holds is listed as partly squared.**
- Input: points (-17, -462), (1, 4043), (4232, -700), (4200, -61), (4005, 3866), (3997, 4018), (7714, -244), (7703, -16), (7509, 3976), (7454, 5112), (11327, -297), (11555, 5086). Buildings [2, 3, 4, 1, 0], [7, 8, 5, 4, 3] and [10, 11, 9, 8, 7, 6]. No corner is over 6.2° off.
- Right answer: nothing is listed, by the same rule. (0, -601), (0, 3919), (4137, -601), (4137, 31), (4137, 3919), (4137, 4069), (7576, -200), (7576, 31), (7576, 4069), (7576, 5217), (11408, -200), (11408, 5217) is square, and moves no point over 200 mm.
- What it did: the step from point 4 to point 5 shrank from 152 mm to 44, both of its corners came out 1.1° off, and building 1 was listed.
- How often: 59 of 23,161 such rows. The last review's bug 1 has lone houses with a step, which may be the same thing.

### For the owner to decide
The rules allow these, but each could hurt a mapper.
- **A few calls straighten a row that really bends.** Ten rooms of 3 m by 4 m that turn by 3° at each shared wall come out as a straight row after three calls. A corner is then 1.1 m off its roof, and nothing is listed. Should the editor be able to measure the limit from the first tracing?
- **A square house is bent to suit its neighbour.** Take (0, 0), (3070, 0), (6210, -290), (0, 4390), (3070, 4390), (5900, 4670), with buildings [0, 1, 4, 3] and [1, 2, 5, 4], and pins 0, 2, 4 and 5. Building 0 goes from exactly square to 5° off, and building 1 isn't squared either.
- **A wing can lose most of its width, with nothing listed.** Take the outline (50, 40), (7820, 0), (7820, 8090), (7050, 8130), (7130, 6740), (-10, 6710), with pins 1, 3 and 4. The wing's end goes from 771 mm to 319, since rule 7 looks only at the whole building.
- **`narrow_gaps` lists gaps inside a solid block.** Bug 2's gap is a stretch of shared wall, where nobody could walk. With a clearance of 600, over half of my back-to-back blocks listed such a gap, which could bury the real alleys.
- **A doubled click can break an outline.** (0, 0), (6000, 0), (6400, 4000), (6401, 3999), (0, 4000) gets `BrokenOutline` for a twist of a millimetre, which no mapper could see, and that would stop its whole group. A quarter of my rectangles with a second click up to 30 mm off each way were refused.
- **A clearance can take minutes on a smaller map than the last review's.** Three winding rows of 1,000 rooms, with 600 mm alleys, a path beside each and one corner in 20 pinned, took 177 s with a clearance of 600. Rows of 300 took 15 s, and rows of 100 under 2 s.
