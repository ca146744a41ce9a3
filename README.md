# squaring

Buildings that are traced by hand from aerial pictures come out slightly wobbly. This library nudges their corners toward right angles and straight walls. It squares attached houses together, and lets round huts, cut corners and slanted wings keep their shapes. It can also keep alleys and footpaths from being narrowed.

It's written in Stet, for a map editor in Rust to call. The editor keeps the map and the undo history. The library has one function, `square`, which reads the map and returns the moves to make, along with the buildings that it couldn't square.

## Squaring two houses
From this folder, build the library as a Rust crate, and start a program that uses it.
```sh
stet release --lib rust squaring.stet -o dist/rust
cargo new dist/example
cargo add --manifest-path dist/example/Cargo.toml --path dist/rust
```
Put this in dist/example/src/main.rs. Points are whole millimetres on a flat map, such as UTM, and buildings, paths and pins are lists of indexes into the points.
```rust
use stet_squaring::{square, Features, Options, Point};

fn main() {
    // The houses share the wall from point 1 to point 2, and point 0 is pinned.
    let points = [(40, -90), (5000, 70), (5130, 4000), (-60, 4110), (9000, -120), (8900, 3950)]
        .map(|(x, y)| Point { x, y });
    let features = Features {
        buildings: vec![vec![0, 1, 2, 3], vec![1, 4, 5, 2]],
        paths: vec![],
        pinned: vec![0],
        widths: vec![],
        selection: None,
    };

    let report = square(&points, &features, &Options::default()).expect("the indexes are good");
    for change in &report.moves {
        let (from, to) = (change.from, change.to);
        println!("Point {} moves from {:?} to {:?}.", change.point, (from.x, from.y), (to.x, to.y));
    }
    println!("Left alone: {:?}", report.left_alone);
    println!("Partly squared: {:?}", report.partly_squared);
    println!("Narrow gaps: {:?}", report.narrow_gaps);
}
```
Run it with `cargo run --manifest-path dist/example/Cargo.toml`. Both houses come out square, so nothing is listed.
```text
Point 1 moves from (5000, 70) to (5067, -84).
Point 2 moves from (5130, 4000) to (5063, 4020).
Point 3 moves from (-60, 4110) to (35, 4014).
Point 4 moves from (9000, -120) to (8952, -80).
Point 5 moves from (8900, 3950) to (8948, 4024).
Left alone: []
Partly squared: []
Narrow gaps: []
```

### Options
| Option | Default | Meaning |
|-|-|-|
| `limit` | 500 | No point moves farther than this many millimetres in one call. |
| `tolerance` | 10 | A corner that's within this many degrees of square or straight was meant to be so, unless it's in a curve. It has to be at least 1, and under 30. |
| `clearance` | 0 | Buildings want a gap of this many millimetres between them. It can be at most 20,000. |

### What comes back
`square` changes nothing itself. Its report has four lists.
- `moves` has each point that moves. Apply them all together, and keep their `from` places for undo.
- `partly_squared` has the buildings that still wobble, though their group was moved. A **group** is a building and all those that are attached to it, directly or through each other.
- `narrow_gaps` has the alleys and footpaths that are narrower than was asked for.
- `left_alone` has the groups that couldn't be squared, each with one of these reasons.

| Reason | Meaning |
|-|-|
| `WouldCross(feature)` | Squaring the group would make it cross or cover that building or path, or meet it at even one point. |
| `BrokenOutline(building)` | That building crosses itself, or has fewer than three corners. |
| `NoRoom` | The group wobbles but has no move worth making, given its pins, unselected buildings, shared walls, touches, curves, odd angles, gaps and the limit. |

A call fails with `UnknownPoint` if an index is past the end of the point array, or else with `UnknownPath` if a width is for a path that doesn't exist, or else with `UnknownBuilding` for the first number in the selection that isn't a building's. An option or a width that's out of range, an index over 2^56 or a coordinate more than 100,000 km from the origin is rejected as an invalid argument.

## What's proved
Stet's prover shows that these hold for every call of `square` that returns, whatever the map. "The finer rules" below defines wobble, the selection, shared walls, touches and gaps.
- No point moves farther than the limit, and only buildings' corners move.
- Pinned points and the points of paths never move.
- A building that isn't selected keeps its exact coordinates.
- Only selected buildings are listed as partly squared or left alone, and each narrow gap that's listed has a selected building.
- When a corner moves, every building's corner at that place moves to the same new place. So a wall stays shared if both houses have its two ends.
- Any other wall that lies along another building's wall or a path, as "Shared walls" describes, keeps both of its ends where they are. That holds at any angle and any size.
- A point that touches a wall or a path stays where it is, and so do both ends of what it touches. A corner that was within 2 mm of another building's wall or of a path's side still is, and so is a path's point that was within 2 mm of a wall.
- A group that's listed as left alone keeps its exact coordinates, and no selected building that's attached to it is missing from the list.
- If its arguments are in range, it fails exactly when a point, a width's path or a selected building doesn't exist, and it reports them in that order. `UnknownBuilding` names the first such number in the selection.

## What's checked on every call
These four rules hold because the library tests its own answer, and backs off if it fails. It's proved that the moves which `square` returns always pass, for every building on the map, and that no neighbour is overlooked. Angles and areas are measured in floating point, and measuring them is only tested.
- **Odd angles.** An angle that's more than the tolerance from square or straight changes by at most half the tolerance. That can bring it within the tolerance, and then a second call squares it.
- **Size.** A building's area changes by at most a quarter.
- **Crossings.** No wall newly meets, runs along or crosses a wall or a path, and two that only met at an end of one don't come to overlap or cross. That includes the walls of one building. No wall or path newly ends up inside a building either. Telling how two sides meet is proved exact, but telling what's inside an outline is only tested. A crossing that was traced more than 2 mm deep can get deeper.
- **Gaps.** Every gap is at least what's wanted or what was traced, whichever is less. It's proved that gaps are measured exactly, and that each path wants the gap that its widths or the clearance ask for. Not every passage is a gap, as "Limits that a mapper will meet" and "Alleys and footpaths" explain.

A group that moves is also checked to be better than it was traced. It's proved that no group's turn moves it without passing that check. Measuring the wobble is only tested, and so is that the same holds of the moves that `square` returns.

## What's only tested
The rules above would also hold if nothing ever moved. Everything in this list is tested, but not proved.
- Corners come out square, and curves are recognized and keep their shapes.
- Each move is worth making, no wall slides while another house is being squared, and repeated calls come to rest.
- A group that nothing holds comes out square, and one that only the limit held back is finished by later calls.
- A bent row of houses keeps nearly all of its area.
- A selected building that wasn't squared is listed, and with the right reason.
- Selecting every building gives the same report as no selection, and an unselected building's wobble or broken outline doesn't get its neighbours listed.
- A group gives way and isn't refused, it gives no more than its gaps call for, and one tight spot doesn't spoil a row.
- `narrow_gaps` has all of the selected buildings' narrow gaps and no others, in order and with the right sizes.
- A group's buildings are all attached through selected ones, and one that's blocked or gave way gets another turn.
- No wall or corner is held without cause, and a touch gives the same report as pins would.
- `UnknownPoint` and `UnknownPath` name the right point and path.
- A call always ends, and doesn't panic.

The rules are also compared with a slow model in Rust, on 1,750 made-up settlements, 4,000 crowded or pinned blocks, 2,000 bent rows and curves, over 20,000 houses and rows that nothing holds, 2,000 rows with posts or bow ties, 3,900 rows that are squared again and again, and 280,000 random scribbles. Over 60,000 of those maps have a clearance or widths, and over 60,000 have a selection. In over 300 of the settlements, walls, corners and paths are snapped to each other at every angle. No real tracing has been tried.

## Limits that a mapper will meet
- **Wobble is judged by angle alone.** A click that misses by 100 mm turns a 400 mm wall by 14°, which passes for a slant that was meant. So a short wall can stay skew, and isn't listed. A wall that wanders can be taken for a curve and kept, and a very shaky round hut can be taken for a house and nudged.
- **A row that really bends is straightened** by repeated calls or a large limit, and can end up metres off its roofs. Fifty rooms that turn by 1° each are 7 m off after some 30 calls, or 11 m after one with no real limit.
- **Each call starts afresh.** The library doesn't know where a point was first traced, so several calls can move it farther than the limit, and change a building's area by more than a quarter.
- **A wing can lose most of its width,** with nothing listed, since only the whole building's area is kept. A very thin neck, one that's narrower than its clicks' errors, can get a house refused for crossing itself.
- **A pin that's in no outline doesn't hold the wall that it's on.** So a wall can leave a pinned door behind, unless the door is one of the outline's points.
- **An outline has no holes.** To trace a courtyard, take the outline in around it and out again.
- **A doubled click that's slightly off can break an outline.** Two clicks in a row at the same place count as one corner. If they're a millimetre apart, they can make a twist that's too small to see, and the whole group is left alone.
- **A crossing that was traced can get deeper,** with nothing listed, if it was more than 2 mm deep and so isn't a touch.
- **Not every passage is kept.** Only the narrowest place between two buildings counts, so an alley that's too narrow at one end can become as narrow all along. Things that already meet keep no gap, and nor do two walls of one building.
- **A narrow gap isn't always an alley.** It can be a stretch of shared wall inside a block, where two houses just miss each other. It's still listed, and it can keep that block from being quite square.
- **A clearance is very slow on long winding rows.** With a clearance of 600, three such rows of 300 rooms have taken 15 s, and three of 1,000 about three minutes.

## The finer rules
NOTES.md lists the rules that must always hold, and the others that aren't given here.

### Which moves are worth making
A corner **wobbles** if it was meant to be square or straight, and is off by more than 0.1° plus what rounding causes. A group's **wobble** is the root of the sum of the squares of those corners' errors, in degrees. A group with no wobble is neither moved nor listed.

A group moves only if it ends up **better**: fewer of its buildings wobble, or as many do and its wobble is smaller. The move also has to be worth it:

**A move that makes a house square is always worth it, even if the limit cuts it short. Any other has to take a degree off the group's wobble for every 200 mm that its farthest corner goes, and at least 0.1°.**

So a house that only the limit held back is finished by later calls, and repeated calls come to rest. A group that then still wobbles is listed with `NoRoom`.

### Squaring a selection
To square only some buildings, pass the whole map, and put their numbers in `selection`. Order and repeats don't matter. `None` selects every building, and an empty list selects nothing.
```rust
use stet_squaring::{square, Features, Options, Point};

let points = [(40, -90), (5000, 70), (5130, 4000), (-60, 4110), (9000, -120), (8900, 3950)]
    .map(|(x, y)| Point { x, y });
let buildings = vec![vec![0, 1, 2, 3], vec![1, 4, 5, 2]];
let features = Features { selection: Some(vec![1]), ..Features::with_defaults(buildings) };

let report = square(&points, &features, &Options::default()).expect("the indexes are good");
let moved: Vec<_> = report.moves.iter().map(|change| change.point).collect();
assert_eq!(moved, [4, 5]); // Points 1 and 2 are also building 0's.
```
**A building that isn't selected keeps its exact coordinates.** It still counts for crossings, shared walls, touches and gaps. A corner that it shares with a selected building stays put, and the rest of the selected one is squared to it. So a house that's selected without the others in its row may be only partly squared, or have no room.

The report is about the selection, and buildings keep their numbers. Only a selected building is listed as partly squared, and a broken outline that isn't selected stops nothing and isn't reported. A group has only selected buildings, which are attached directly or through other selected ones. Each is squared or left alone by itself, and its entry names just those buildings. A narrow gap is listed only if at least one of its buildings is selected.

### Shared walls
Walls with the same two ends move together. Any other wall that lies along another building's wall, or along a side of a path, keeps both of its ends where they are, and the rest of its building is squared to it. That doesn't make the two buildings one group.

A snapped corner is rounded to the millimetre, so the two needn't be exactly in line. It's enough that two of their four ends, **more than 10 mm apart**, are each **at most 2 mm** from the other wall or side. That's measured to the nearest point between its ends, on either hand.

### Touches
A building's corner **touches** another building's wall, or a side of a path, if as traced it's **at most 2 mm** from it, and isn't at the same place as either of its ends. A path's point touches a building's wall in the same way. The distance is measured as it is for shared walls.

The point that touches stays where it is, and so do both ends of what it touches. The rest of each building is squared to them, and is listed as it would be with pins there. So a four-cornered house that's touched at its front and its back can't move at all. A touch doesn't make two buildings one group, and a corner that's near one of its own building's walls isn't a touch.

### Alleys and footpaths
A **gap** is the shortest distance between two buildings' outlines, or between an outline and one side of a path, or a path's only point. It's rounded down to a whole millimetre. Buildings want the `clearance` between them, even within one group. A path wants half of its width, rounded up, or half of the clearance if it has none. Give it one by adding `PathWidth { path, width }` to `widths`, from 0 to 20,000 mm. If a path has several, the largest counts.

After squaring, **every gap is at least what's wanted or what was traced, whichever is less.** That has two limits:
- **Things that already meet keep no gap.** If they meet or cross as traced, their gap is 0, so the rest of their alley isn't kept. That includes attached houses, and a building and a side of a path that it meets.
- **Each hand of a path is judged by itself.** So a lane whose path was traced off its middle can end up narrower than its width. With a width of 800, walls that are 100 and 900 from the path may end up 100 and 400 from it. Only the clearance between the two buildings stops that.

A group that would come too close gives way, whatever the limit: it's squared a little farther off, smaller or turned. Where it can't be both square and clear, the gap wins, and the houses that still wobble are in `partly_squared`. Nothing moves just to widen a gap.

`narrow_gaps` lists the selected buildings' gaps that end up over 2 mm but under what's wanted, whether or not anything there moved. Each has the `building`, the `other` building or path, and the `gap` after the moves. Two buildings are listed under the lower index, and a building and a path once, with the least such gap. They're in order of `building`, with other buildings before paths.

Here's a tight made-up settlement of 108,538 buildings, whose clicks miss by up to 200 mm each way. "Square" counts every building that isn't listed, so it includes the round huts.

| Clearance | Square | Partly squared | Left alone |
|-|-:|-:|-:|
| 0 | 107,155 | 643 | 740 |
| 600 | 107,748 | 790 | 0 |

## Speed
On one core, a settlement of 100,000 buildings takes about 6 s, and 10,000 houses in one attached group take 0.8 s. If that group has odd corners all over, it's solved many times, and takes about 30 s. Comparing two outlines takes time in proportion to the product of their corner counts, which comes to 0.05 s for a building with 2,000. The whole map is read however little is selected, so squaring five houses among 100,000 takes about 0.4 s.

A group that doesn't come out square is solved again in other ways, and takes two to four times as long as one that does. So a selection or a small limit that leaves most groups partly squared can double the time.

A clearance of 600 makes a tight settlement take about two and a half times as long, or 12 s for 100,000 buildings. A clearance of several houses' widths is far slower, since each building then has a gap to keep on every side. At 20,000, a settlement of 3,300 takes about two minutes, and most of it can only be partly squared.

## The demo
hosts/rust is a small editor with undo. Once the crate is built, this squares a made-up settlement with a clearance of 600, and draws it before and after. Red buildings were left alone, yellow ones partly squared, blue dots are pins, and red rings mark the narrow gaps.
```sh
cargo run --release --manifest-path hosts/rust/Cargo.toml > dist/demo.svg
```

## Working on the library
`stet prove --thorough` proves the claims, and `stet test --thorough --scripts` runs the tests, including the Rust ones and the examples on this page.

squaring.stet has `square` and its claims. A call goes through the modules in src/ in this order.
1. `survey` checks the arguments and finds the groups, `neighbours` indexes the map, and `snaps` finds the points that shared walls and touches hold.
2. `settle` gives each group a `turn`, which makes the attempts that `search` proposes.
3. In an attempt, `group` has the `solver` line its walls up, and `layout` keeps each point within the limit.
4. `crossings` and `alleys` judge the answer. If it's too close to something, `leeway` puts up `fences`, and the group is solved again.
5. `narrow_gaps` lists the gaps that end up narrow.

squaring.tests has a section for each rule. The slow model is in hosts/rust/tests/rules/, where checks.rs has a check for each rule.
