// Lemmas that carry what's proved of rings and sites over to the editor's outlines and moves.

part of squaring

// Says how `square` gets its rings from the outlines, and its moves from the layout.
spec fn are_related(
  features: Features,
  site_of: [Size],
  rings: [List<Size>],
  layout: Layout,
  moves: [Move],
) -> Bool {
  points = layout.traced
  are_sites(site_of, points)
    and features.fit(points.size)
    and rings.size == features.buildings.size
    and (every i, outline in features.buildings {
      rings[i] == without_repeats(outline.map(point => site_of[point]))
        and (every point in outline { rings[i].has(site_of[point]) })
        and (every site in rings[i] {
          any point in outline { site_of[point] == site }
        })
        and (every point in outline {
          layout.now[site_of[point]] == points[point]
            or has_move(moves, point, layout.now[site_of[point]])
        })
    })
    and (every move in moves {
      move.point < points.size
        and move.from == points[move.point]
        and move.to == layout.now[site_of[move.point]]
        and move.to != move.from
    })
}

spec fn has_paths(shapes: [Shape], features: Features, site_of: [Size], gaps: [Width]) -> Bool {
  gaps.size == features.paths.size and every i, path in features.paths {
    has_path(shapes, path.map(point => site_of[point]), gaps[i])
  }
}

proof fn rings_stand_for_outlines(
  features: Features,
  site_of: [Size],
  rings: [List<Size>],
  layout: Layout,
  moves: [Move],
) {
  require are_related(features, site_of, rings, layout, moves)

  claim every i, outline in features.buildings {
    motion(rings[i], layout) == motion_of(outline, layout.traced, moves)
  }

  prove every i, outline in features.buildings {
    places(rings[i], layout.traced) == corners_at(outline, layout.traced)
  } by {
    ring_is_at_the_corners(outline, site_of, layout.traced)
  }

  prove every i, outline in features.buildings {
    places(rings[i], layout.now) == moved(corners_at(outline, layout.traced), moves)
  } by {
    ring_goes_where_it_is_moved(outline, rings[i], site_of, layout.traced, layout.now, moves)
  }
}

proof fn unjoined_walls_stay(
  features: Features,
  site_of: [Size],
  rings: [List<Size>],
  shapes: [Shape],
  path_gaps: [Width],
  snapped: [Size],
  layout: Layout,
  moves: [Move],
) {
  spec points = layout.traced

  require are_related(features, site_of, rings, layout, moves), layout.holds(snapped)
  require has_buildings(shapes, rings)
  require has_paths(shapes, features, site_of, path_gaps)
  require has_all_snaps(snapped, shapes, points)

  claim every building in 0..features.buildings.size {
    holds_unjoined_walls(building, features, points, moves)
  } by {
    rings_stand_for_outlines(features, site_of, rings, layout, moves)
    unjoined_walls_of_one_building_stay(
      features, points, site_of, rings, shapes, path_gaps, snapped, moves, building,
    )
  }
}

proof fn touches_stay(
  features: Features,
  site_of: [Size],
  rings: [List<Size>],
  shapes: [Shape],
  path_gaps: [Width],
  snapped: [Size],
  layout: Layout,
  moves: [Move],
) {
  spec points = layout.traced

  require are_related(features, site_of, rings, layout, moves), layout.holds(snapped)
  require has_buildings(shapes, rings)
  require has_paths(shapes, features, site_of, path_gaps)
  require has_all_snaps(snapped, shapes, points)

  claim every point: Point, side: Side {
    if is_snapped(point, side, features, points) and point != side.from and point != side.to {
      stays(point, moves) and stays(side.from, moves) and stays(side.to, moves)
    }
  }

  rings_stand_for_outlines(features, site_of, rings, layout, moves)
  prove every i, outline in features.buildings {
    every j, other in features.buildings {
      if i != j {
        keeps_touches(corners_at(outline, points), corners_at(other, points), moves)
      }
    }
  } by {
    if i != j {
      touches_on_a_ring_stay(rings[i], rings[j], snapped, site_of, points, moves)
    }
  }

  prove every i, outline in features.buildings {
    every index, path in features.paths {
      keeps_touches_with_path(corners_at(outline, points), places(path, points), moves)
    }
  } by {
    touches_with_a_path_stay(
      i,
      rings,
      path,
      shapes,
      path_gaps[index],
      snapped,
      site_of,
      points,
      moves,
    )
  }

  prove every point: Point, side: Side {
    if is_snapped(point, side, features, points) { keeps_touch(point, side, moves) }
  } by {
    snapped_point_is_covered(point, side, features, points, moves)
  }
}

proof fn ring_is_at_the_corners(outline: [Size], site_of: [Size], points: [Point]) {
  require are_sites(site_of, points), every point in outline { point < points.size }

  claim places(without_repeats(outline.map(point => site_of[point])), points)
    == corners_at(outline, points)

  sites_repeat_where_places_do(outline, site_of, points)
}

proof fn sites_repeat_where_places_do(outline: [Size], site_of: [Size], points: [Point]) {
  spec sites = outline.map(point => site_of[point]).deduped()

  require are_sites(site_of, points), every point in outline { point < points.size }

  claim places(sites, points) == places(outline, points).deduped()
  claim every site in sites { site < points.size and site_of[site] == site }

  if outline.size > 0 {
    rest = outline[..outline.size - 1]
    sites_repeat_where_places_do(rest, site_of, points)
    prove outline.map(point => site_of[point])[..outline.size - 1]
      == rest.map(point => site_of[point])
    prove places(outline, points)[..outline.size - 1] == places(rest, points)
  }
}

proof fn ring_goes_where_it_is_moved(
  outline: [Size],
  ring: [Size],
  site_of: [Size],
  points: [Point],
  now: [Point],
  moves: [Move],
) {
  require are_sites(site_of, points), now.size == points.size
  require every point in outline { point < points.size }
  require every site in ring {
    any point in outline { site_of[point] == site }
  }

  require every move in moves {
    move.point < points.size
      and move.from == points[move.point]
      and move.to == now[site_of[move.point]]
  }

  require every point in outline {
    now[site_of[point]] == points[point] or has_move(moves, point, now[site_of[point]])
  }

  claim places(ring, now) == moved(places(ring, points), moves)
}

proof fn unjoined_walls_of_one_building_stay(
  features: Features,
  points: [Point],
  site_of: [Size],
  rings: [List<Size>],
  shapes: [Shape],
  path_gaps: [Width],
  snapped: [Size],
  moves: [Move],
  building: Int,
) {
  spec corners = corners_at(features.buildings[building], points)

  require 0 <= building < rings.size, rings.size == features.buildings.size
  require are_sites(site_of, points), features.fit(points.size)
  require every i, outline in features.buildings {
    places(rings[i], points) == corners_at(outline, points)
  }

  require every site in rings[building] { site < points.size and site_of[site] == site }
  require has_buildings(shapes, rings)
  require has_paths(shapes, features, site_of, path_gaps)
  require has_all_snaps(snapped, shapes, points)
  require every site in snapped {
    if site < points.size and site_of[site] == site { stays(points[site], moves) }
  }

  claim holds_unjoined_walls(building, features, points, moves)

  ring = rings[building]
  if shapes.first_where(
    shape => shape.feature is :building(i) and i == building and shape.ring == ring
  ) is some(own) {
    prove every i in 0..corners.size {
      if is_unjoined(side_at(corners, i), building, features, points) {
        any other in shapes {
          lies_along(side_at(corners, i), places(other.ring, points), other.feature == own.feature)
        }
      }
    } by {
      unjoined_wall_has_a_shape(
        features,
        points,
        site_of,
        rings,
        shapes,
        path_gaps,
        own,
        building,
        side_at(corners, i),
      )
    }

    prove places(own.ring, points) == corners
    prove every other in shapes { has_ends(snapped, own, other, points) }
    prove every i in 0..corners.size {
      if is_unjoined(side_at(corners, i), building, features, points) {
        snapped.has(ring[i]) and snapped.has(ring[if i + 1 == ring.size { 0 } else { i + 1 }])
      }
    }
  }
}

proof fn unjoined_wall_has_a_shape(
  features: Features,
  points: [Point],
  site_of: [Size],
  rings: [List<Size>],
  shapes: [Shape],
  path_gaps: [Width],
  own: Shape,
  building: Int,
  wall: Side,
) {
  require rings.size == features.buildings.size, own.feature is :building(i) and i == building
  require are_sites(site_of, points), features.fit(points.size)
  require every i, outline in features.buildings {
    places(rings[i], points) == corners_at(outline, points)
  }

  require has_buildings(shapes, rings)
  require has_paths(shapes, features, site_of, path_gaps)
  require is_unjoined(wall, building, features, points)

  claim any other in shapes {
    lies_along(wall, places(other.ring, points), other.feature == own.feature)
  }
}

spec fn keeps_touch(point: Point, side: Side, moves: [Move]) -> Bool {
  opaque

  if touches(point, side) {
    stays(point, moves) and stays(side.from, moves) and stays(side.to, moves)
  }
}

spec fn keeps_touches(corners: [Point], outline: [Point], moves: [Move]) -> Bool {
  every corner in corners {
    every i in 0..outline.size { keeps_touch(corner, side_at(outline, i), moves) }
  }
}

spec fn keeps_touches_with_path(corners: [Point], path: [Point], moves: [Move]) -> Bool {
  keeps_touches(path, corners, moves) and every i in 1..path.size {
    every corner in corners {
      keeps_touch(corner, Side { from: path[i - 1], to: path[i] }, moves)
    }
  }
}

spec fn held_sites_stay(held: [Size], site_of: [Size], points: [Point], moves: [Move]) -> Bool {
  site_of.size == points.size and every site in held {
    if site < points.size and site_of[site] == site { stays(points[site], moves) }
  }
}

proof fn touches_on_a_ring_stay(
  corners: [Size],
  ring: [Size],
  snapped: [Size],
  site_of: [Size],
  points: [Point],
  moves: [Move],
) {
  require held_sites_stay(snapped, site_of, points, moves)
  require every site in corners { site < points.size and site_of[site] == site }
  require every site in ring { site < points.size and site_of[site] == site }
  require has_touches_on(snapped, corners, ring, points)

  claim keeps_touches(places(corners, points), places(ring, points), moves)
}

proof fn touches_with_a_path_stay(
  building: Int,
  rings: [List<Size>],
  path: [Size],
  shapes: [Shape],
  wanted: Int,
  snapped: [Size],
  site_of: [Size],
  points: [Point],
  moves: [Move],
) {
  require 0 <= building < rings.size, has_buildings(shapes, rings)
  require are_sites(site_of, points), held_sites_stay(snapped, site_of, points, moves)
  require every site in rings[building] { site < points.size and site_of[site] == site }
  require every point in path { point < points.size }
  require has_path(shapes, path.map(point => site_of[point]), wanted)
  require has_all_snaps(snapped, shapes, points)

  claim keeps_touches_with_path(places(rings[building], points), places(path, points), moves)

  (ring, sites) = (rings[building], path.map(point => site_of[point]))
  (corners, stops) = (places(ring, points), places(path, points))

  // A path with one point has no sides, so the point stands for one.
  if path.size == 1 {
    touches_on_a_ring_stay(sites, ring, snapped, site_of, points, moves)
  }

  prove every i in 1..path.size {
    keeps_touches(stops[i - 1..i + 1], corners, moves)
      and keeps_touches(corners, stops[i - 1..i + 1], moves)
  } by {
    touches_on_a_ring_stay(sites[i - 1..i + 1], ring, snapped, site_of, points, moves)
    touches_on_a_ring_stay(ring, sites[i - 1..i + 1], snapped, site_of, points, moves)
  }

  sides_make_up_a_path(corners, stops, moves)
}

proof fn sides_make_up_a_path(corners: [Point], path: [Point], moves: [Move]) {
  require path.size != 1 or keeps_touches(path, corners, moves)
  require every i in 1..path.size {
    keeps_touches(path[i - 1..i + 1], corners, moves)
      and keeps_touches(corners, path[i - 1..i + 1], moves)
  }

  claim keeps_touches_with_path(corners, path, moves)
}

proof fn snapped_point_is_covered(
  point: Point,
  side: Side,
  features: Features,
  points: [Point],
  moves: [Move],
) {
  require every i, outline in features.buildings {
    every j, other in features.buildings {
      if i != j {
        keeps_touches(corners_at(outline, points), corners_at(other, points), moves)
      }
    }
  }

  require every outline in features.buildings {
    every path in features.paths {
      keeps_touches_with_path(corners_at(outline, points), places(path, points), moves)
    }
  }

  claim if is_snapped(point, side, features, points) { keeps_touch(point, side, moves) }
}

proof fn shared_corners_attach_rings(
  features: Features,
  site_of: [Size],
  rings: [List<Size>],
  layout: Layout,
  moves: [Move],
) {
  require are_related(features, site_of, rings, layout, moves)

  claim every i, outline in features.buildings {
    every j, other in features.buildings {
      if share_a_corner(outline, other, layout.traced) { are_attached(rings[i], rings[j]) }
    }
  }
}

// To *keep off* something is to stay clear of it, and to keep the gap that it wants.
proof fn buildings_keep_off_paths(
  features: Features,
  site_of: [Size],
  rings: [List<Size>],
  shapes: [Shape],
  path_gaps: [Width],
  layout: Layout,
  moves: [Move],
) {
  spec points = layout.traced

  require are_related(features, site_of, rings, layout, moves)
  require has_paths(shapes, features, site_of, path_gaps)
  require every ring in rings { keeps_off_held_shapes(ring, shapes, layout) }
  require every path in features.paths {
    every point in path { layout.is_held[site_of[point]] }
  }

  claim every i, outline in features.buildings {
    every index, path in features.paths {
      keeps_off_path(motion_of(outline, points, moves), path, points, path_gaps[index])
    }
  } by {
    rings_stand_for_outlines(features, site_of, rings, layout, moves)
    ring_keeps_off_path(rings[i], path, shapes, site_of, layout, path_gaps[index])
  }
}

spec fn keeps_off_held_shapes(ring: [Size], shapes: [Shape], layout: Layout) -> Bool {
  every shape in shapes {
    if layout.holds(shape.ring) {
      is_clear(motion(ring, layout), motion(shape.ring, layout))
        and keeps_gap(motion(ring, layout), motion(shape.ring, layout), shape.wanted)
    }
  }
}

spec fn keeps_off_path(building: Motion, path: [Size], points: [Point], wanted: Int) -> Bool {
  is_clear_of_path(building, path, points) and every gap: Width {
    if gap <= wanted { keeps_gap_from_path(building, path, points, gap) }
  }
}

proof fn ring_keeps_off_path(
  ring: [Size],
  path: [Size],
  shapes: [Shape],
  site_of: [Size],
  layout: Layout,
  wanted: Int,
) {
  require are_sites(site_of, layout.traced),
    every point in path { point < site_of.size and layout.is_held[site_of[point]] }
  require has_path(shapes, path.map(point => site_of[point]), wanted)
  require keeps_off_held_shapes(ring, shapes, layout)

  claim keeps_off_path(motion(ring, layout), path, layout.traced, wanted)

  sites = path.map(point => site_of[point])

  // A path with one point has no sides, so the point stands for one.
  if path.size == 1 {
    ring_keeps_off_side(ring, path, sites, shapes, layout, wanted)
  }

  prove every i in 1..path.size {
    keeps_off_side(motion(ring, layout), fixed_at(path[i - 1..i + 1], layout.traced), wanted)
  } by {
    ring_keeps_off_side(ring, path[i - 1..i + 1], sites[i - 1..i + 1], shapes, layout, wanted)
  }
}

spec fn keeps_off_side(building: Motion, side: Motion, wanted: Int) -> Bool {
  is_clear(building, side) and every gap: Width {
    if gap <= wanted { keeps_gap(building, side, gap) }
  }
}

proof fn ring_keeps_off_side(
  ring: [Size],
  ends: [Size],
  sites: [Size],
  shapes: [Shape],
  layout: Layout,
  wanted: Int,
) {
  require has_path_side(shapes, sites, wanted), layout.holds(sites)
  require places(sites, layout.traced) == places(ends, layout.traced)
  require keeps_off_held_shapes(ring, shapes, layout)

  claim keeps_off_side(motion(ring, layout), fixed_at(ends, layout.traced), wanted)

  prove motion(sites, layout) == fixed_at(ends, layout.traced)
}
