// Nudges the corners of hand-traced buildings toward right angles and straight walls.

part proofs/squaring

import ./src/alleys { keeps_gap }
import ./src/angles { Tolerance, keeps_odd_angles }
import ./src/contact { is_near, touches }
import ./src/crossings { is_clear }
import ./src/gaps { Width }
import ./src/geometry { Distance, Point, Side, is_within, keeps_its_size, side_at }
import ./src/layout { Layout }
import ./src/narrow_gaps { NarrowGap, narrow_gaps_of }
import ./src/neighbours {
  Motion, Neighbours, Shape, has_buildings, has_path, has_path_side, motion,
}
import ./src/settle { LeftAlone, are_all_clear, keep_all_gaps, settle }
import ./src/snaps { has_all_snaps, has_ends, has_touches_on, lies_along, snapped_sites }
import ./src/survey {
  Features, UnknownBuilding, UnknownPath, UnknownPoint, are_attached, are_sites, places, ring_of,
  sites_of, without_repeats,
}

pub data Options {
  // The farthest that any point may move, in millimetres.
  limit: Distance = 500,
  // How many degrees an angle may be from square or straight, and still count as a wobble.
  tolerance: Tolerance = 10.0,
  // The gap that's wanted between buildings, in millimetres. A path with no width wants half of it.
  clearance: Width = 0,
}

// A change to the point at one index. To undo it, put `from` back.
pub data Move { point: Size, from: Point, to: Point }

pub data Report {
  // The points that move, in order of their indexes. Apply all of them or none.
  moves: List<Move>,
  // The groups of selected buildings that couldn't be squared, in order of their first buildings.
  left_alone: List<LeftAlone>,
  // The selected buildings in the other groups that still have a wobble, in order. Squaring it
  // would have broken the limit, moved a pin or a building that isn't selected, forced an odd
  // angle, resized a building or narrowed a gap.
  partly_squared: List<Size>,
  // The selected buildings' gaps for the mapper to check, whether or not anything there moved.
  // They're in order of their buildings, with other buildings before paths. A path has just its
  // least such gap.
  narrow_gaps: List<NarrowGap>,
}

// Works out how to square the selected buildings. It changes nothing: the editor applies the moves.
export fn square(points: [Point], features: Features, options: Options = Options {}) -> Report
    fails UnknownPoint | UnknownPath | UnknownBuilding {
  claim (fails UnknownPoint) == not features.fit(points.size)
  claim (fails UnknownPath) == (features.fit(points.size) and not features.has_its_paths())
  claim if features.fit(points.size) and features.has_its_paths() {
    if features.first_unknown_building() is some(first) {
      fails UnknownBuilding { building } and building == first
    } else {
      succeeds
    }
  }

  // **The limit.** A move starts where its point is, and no point gets a second one.
  claim if succeeds {
    every move in result.moves {
      move.point < points.size
        and move.from == points[move.point]
        and is_within(move.from, move.to, options.limit)
    }
  }

  claim if succeeds { is_in_order(result.moves) }

  // Only a building's corners move.
  claim if succeeds {
    every move in result.moves {
      any outline in features.buildings { outline.has(move.point) }
    }
  }

  // **Pins and paths.** Nothing moves from where a pin or a path's point is.
  claim if succeeds {
    every move in result.moves {
      (every pin in features.pinned { points[pin] != move.from })
        and (every path in features.paths {
          every point in path { points[point] != move.from }
        })
    }
  }

  // **The selection.** Nothing moves from where a corner of any other building is.
  claim if succeeds {
    every building, outline in features.buildings {
      features.selects(building) or every corner in outline { stays(points[corner], result.moves) }
    }
  }

  // Each entry in the report has a selected building, and only a narrow gap can have any other.
  claim if succeeds {
    every building in result.partly_squared { features.selects(building) }
  }

  claim if succeeds {
    every group in result.left_alone {
      group.buildings.size > 0 and every building in group.buildings { features.selects(building) }
    }
  }

  claim if succeeds {
    every narrow in result.narrow_gaps {
      features.selects(narrow.building)
        or (narrow.other is :building(other) and features.selects(other))
    }
  }

  // **Shared walls.** When a corner moves, every building's corner at that place goes with it.
  claim if succeeds {
    every move in result.moves {
      every outline in features.buildings {
        every corner in outline {
          if points[corner] == move.from { has_move(result.moves, corner, move.to) }
        }
      }
    }
  }

  // Any other wall that lies along a wall or a path keeps both of its ends where they are.
  claim if succeeds {
    every building in 0..features.buildings.size {
      holds_unjoined_walls(building, features, points, result.moves)
    }
  }

  // **Touches.** A point that touches a wall or a path stays, and so do the ends of that side.
  claim if succeeds {
    every point: Point, side: Side {
      if is_snapped(point, side, features, points) and point != side.from and point != side.to {
        stays(point, result.moves)
          and stays(side.from, result.moves)
          and stays(side.to, result.moves)
      }
    }
  }

  // Nothing that was snapped sinks into its wall or parts from it, even at one of the wall's ends.
  claim if succeeds {
    every point: Point, side: Side {
      if is_snapped(point, side, features, points) {
        is_near(moved_side(side, result.moves), destination(point, result.moves))
      }
    }
  }

  // **Odd angles.** One that's more than the tolerance from square or straight changes by at most
  // half the tolerance.
  claim if succeeds {
    every outline in features.buildings {
      building = motion_of(outline, points, result.moves)
      keeps_odd_angles(building.traced, building.now, options.tolerance)
    }
  }

  // **Size.** No building's area changes by more than a quarter.
  claim if succeeds {
    every outline in features.buildings {
      building = motion_of(outline, points, result.moves)
      keeps_its_size(building.traced, building.now)
    }
  }

  // **Crossings.** No building newly crosses, meets or covers itself, another one or a path.
  claim if succeeds {
    every outline in features.buildings {
      every other in features.buildings {
        is_clear(motion_of(outline, points, result.moves), motion_of(other, points, result.moves))
      }
    }
  }

  claim if succeeds {
    every outline in features.buildings {
      every path in features.paths {
        is_clear_of_path(motion_of(outline, points, result.moves), path, points)
      }
    }
  }

  // **Gaps.** An alley ends up at least as wide as the clearance, or else as it was traced.
  claim if succeeds {
    every outline in features.buildings {
      every other in features.buildings {
        keeps_gap(
          motion_of(outline, points, result.moves),
          motion_of(other, points, result.moves),
          options.clearance,
        )
      }
    }
  }

  // No building takes more of a path's lane than it did as traced.
  claim if succeeds {
    every outline in features.buildings {
      every index, path in features.paths {
        every gap: Width {
          if features.asks_for(gap, index, options.clearance) {
            keeps_gap_from_path(motion_of(outline, points, result.moves), path, points, gap)
          }
        }
      }
    }
  }

  // **Groups that are left alone.** Nothing moves from where one of their corners is.
  claim if succeeds {
    every group in result.left_alone {
      every building in group.buildings {
        building < features.buildings.size
          and every corner in features.buildings[building] { stays(points[corner], result.moves) }
      }
    }
  }

  // They're listed whole, with every selected building that has a corner where one of theirs is.
  claim if succeeds {
    every group in result.left_alone {
      every building in group.buildings {
        every other, outline in features.buildings {
          if features.selects(other)
              and share_a_corner(features.buildings[building], outline, points) {
            any member in group.buildings { member == other }
          }
        }
      }
    }
  }

  features.check(points.size)
  path_gaps = features.gaps_for_paths(options.clearance)
  is_selected = features.selected_buildings()
  site_of = sites_of(points)
  rings = features.buildings.map(outline => ring_of(outline, site_of))
  paths = features.paths.map(path => path.map(point => site_of[point]))
  var neighbours = Neighbours.new(rings, paths, points, options.clearance, path_gaps)
  spec shapes = neighbours.shapes
  snapped = snapped_sites(neighbours, points)
  is_held = held_sites(features, is_selected, site_of, snapped)
  var layout = Layout.new(points, is_held, options.limit)
  leftovers = settle(edit layout, rings, is_selected, edit neighbours, options.tolerance)
  moves = moves_of(layout, site_of, corners_of(features, points.size))
  proof rings_stand_for_outlines(features, site_of, rings, layout, moves)
  proof unjoined_walls_stay(features, site_of, rings, shapes, path_gaps, snapped, layout, moves)
  proof touches_stay(features, site_of, rings, shapes, path_gaps, snapped, layout, moves)
  proof shared_corners_attach_rings(features, site_of, rings, layout, moves)
  proof buildings_keep_off_paths(features, site_of, rings, shapes, path_gaps, layout, moves)
  Report {
    moves,
    left_alone: leftovers.left_alone,
    partly_squared: leftovers.partly_squared,
    narrow_gaps: narrow_gaps_of(neighbours, layout, is_selected),
  }
}

spec fn is_in_order(moves: [Move]) -> Bool {
  every i in 1..moves.size { moves[i - 1].point < moves[i].point }
}

spec fn has_move(moves: [Move], point: Int, to: Point) -> Bool {
  any move in moves { move.point == point and move.to == to }
}

// Returns the places of an outline's corners. One that was clicked twice in a row counts once.
spec fn corners_at(outline: [Size], points: [Point]) -> [Point] {
  without_repeats(places(outline, points))
}

// Returns where some corners are once the moves have been made.
spec fn moved(corners: [Point], moves: [Move]) -> [Point] {
  corners.map(corner => destination(corner, moves))
}

spec fn moved_side(side: Side, moves: [Move]) -> Side {
  Side { from: destination(side.from, moves), to: destination(side.to, moves) }
}

spec fn motion_of(outline: [Size], points: [Point], moves: [Move]) -> Motion {
  traced = corners_at(outline, points)
  Motion { traced, now: moved(traced, moves) }
}

spec fn destination(corner: Point, moves: [Move]) -> Point {
  if moves.find_where(move => move.from == corner) is some(i) { moves[i].to } else { corner }
}

spec fn stays(place: Point, moves: [Move]) -> Bool {
  every move in moves { move.from != place }
}

// Says that a building is clear of each side of a path, or of its only point.
spec fn is_clear_of_path(building: Motion, path: [Size], points: [Point]) -> Bool {
  (path.size != 1 or is_clear(building, fixed_at(path, points)))
    and every i in 1..path.size { is_clear(building, fixed_at(path[i - 1..i + 1], points)) }
}

spec fn keeps_gap_from_path(building: Motion, path: [Size], points: [Point], wanted: Int) -> Bool {
  (path.size != 1 or keeps_gap(building, fixed_at(path, points), wanted))
    and every i in 1..path.size {
      keeps_gap(building, fixed_at(path[i - 1..i + 1], points), wanted)
    }
}

spec fn fixed_at(ends: [Size], points: [Point]) -> Motion {
  Motion { traced: places(ends, points), now: places(ends, points) }
}

spec fn holds_unjoined_walls(
  building: Int,
  features: Features,
  points: [Point],
  moves: [Move],
) -> Bool {
  corners = corners_at(features.buildings[building], points)
  every i in 0..corners.size {
    wall = side_at(corners, i)
    if is_unjoined(wall, building, features, points) {
      stays(wall.from, moves) and stays(wall.to, moves)
    }
  }
}

// Says that a building's wall lies along a wall or a path, without having the same two ends.
spec fn is_unjoined(wall: Side, building: Int, features: Features, points: [Point]) -> Bool {
  (any other, outline in features.buildings {
    lies_along(wall, corners_at(outline, points), other == building)
  })
    or (any path in features.paths {
      any i in 1..path.size { lies_along(wall, places(path[i - 1..i + 1], points), false) }
    })
}

// Says that a point was traced within 2 mm of a side, and that they're a building's corner and
// another's wall, a building's corner and a path's side, or a path's point and a building's wall.
spec fn is_snapped(point: Point, side: Side, features: Features, points: [Point]) -> Bool {
  opaque

  is_near(side, point) and any building, outline in features.buildings {
    corners = corners_at(outline, points)
    (any other, neighbour in features.buildings {
      other != building and corners.has(point) and is_wall_of(side, corners_at(neighbour, points))
    })
      or (any path in features.paths {
        (corners.has(point) and is_side_of_path(side, places(path, points)))
          or (places(path, points).has(point) and is_wall_of(side, corners))
      })
  }
}

spec fn is_wall_of(side: Side, corners: [Point]) -> Bool {
  any i in 0..corners.size { side == side_at(corners, i) }
}

spec fn is_side_of_path(side: Side, path: [Point]) -> Bool {
  any i in 1..path.size { side.from == path[i - 1] and side.to == path[i] }
}

spec fn share_a_corner(a: [Size], b: [Size], points: [Point]) -> Bool {
  any corner in a {
    any other in b { points[corner] == points[other] }
  }
}

fn held_sites(
  features: Features,
  is_selected: [Bool],
  site_of: [Size],
  snapped: [Size],
) -> List<Bool> {
  proved require features.fit(site_of.size) and is_selected.size == features.buildings.size
  proved require every site in site_of { site < site_of.size }

  claim result.size == site_of.size
  claim every site in snapped { site < result.size and result[site] }
  claim every pin in features.pinned { result[site_of[pin]] }
  claim every path in features.paths {
    every point in path { result[site_of[point]] }
  }

  claim every building, outline in features.buildings {
    is_selected[building] or every point in outline { result[site_of[point]] }
  }

  var is_held = List.filled(site_of.size, false)
  for site in snapped { is_held[site] = true }
  for pin in features.pinned { is_held[site_of[pin]] = true }
  for path in features.paths {
    for point in path { is_held[site_of[point]] = true }
  }

  for building, outline in features.buildings {
    if is_selected[building] { continue }
    for point in outline { is_held[site_of[point]] = true }
  }

  is_held
}

// Returns whether each point is in an outline. One that isn't belongs to something that we know
// nothing about, so it stays even if a corner at the same place moves.
fn corners_of(features: Features, point_count: Size) -> List<Bool> {
  proved require features.fit(point_count)

  claim result.size == point_count
  claim every outline in features.buildings {
    every point in outline { result[point] }
  }

  claim every point in 0..point_count {
    if result[point] {
      any outline in features.buildings { outline.has(point) }
    }
  }

  var is_corner = List.filled(point_count, false)
  for outline in features.buildings {
    for point in outline { is_corner[point] = true }
  }

  is_corner
}

fn moves_of(layout: Layout, site_of: [Size], is_corner: [Bool]) -> List<Move> {
  claim is_in_order(result)
  claim every move in result {
    move.point < layout.traced.size
      and move.from == layout.traced[move.point]
      and move.to == layout.now[site_of[move.point]]
      and move.to != move.from
      and is_corner[move.point]
  }

  claim every point, from in layout.traced {
    to = layout.now[site_of[point]]
    if is_corner[point] and to != from { has_move(result, point, to) }
  }

  var moves = List<Move>()
  for point, from in layout.traced {
    to = layout.now[site_of[point]]
    if is_corner[point] and to != from { moves.push(Move { point, from, to }) }
  }

  moves
}
