// Lemmas that carry what's proved of rings and sites over to the editor's outlines and moves.

part of squaring

proof fn ring_is_at_the_corners(outline: [Size], site_of: [Size], points: [Point]) {
  require are_sites(site_of, points), every point in outline { point < points.size }

  claim places(without_repeats(outline.map(point => site_of[point])), points)
    == corners_at(outline, points)

  sites_repeat_where_places_do(outline, site_of, points)
}

proof fn sites_repeat_where_places_do(outline: [Size], site_of: [Size], points: [Point]) {
  spec sites = outline.map(point => site_of[point]).deduped()

  require are_sites(site_of, points), every point in outline { point < points.size }

  claim places(sites, points) == places(outline, points).deduped()
  claim every site in sites { site < points.size and site_of[site] == site }

  if outline.size > 0 {
    rest = outline[..outline.size - 1]
    sites_repeat_where_places_do(rest, site_of, points)
    prove outline.map(point => site_of[point])[..outline.size - 1]
      == rest.map(point => site_of[point])
    prove places(outline, points)[..outline.size - 1] == places(rest, points)
  }
}

proof fn ring_goes_where_it_is_moved(
  outline: [Size],
  ring: [Size],
  site_of: [Size],
  points: [Point],
  now: [Point],
  moves: [Move],
) {
  require are_sites(site_of, points), now.size == points.size
  require every point in outline { point < points.size }
  require every site in ring {
    any point in outline { site_of[point] == site }
  }

  require every move in moves {
    move.point < points.size
      and move.from == points[move.point]
      and move.to == now[site_of[move.point]]
  }

  require every point in outline {
    now[site_of[point]] == points[point] or has_move(moves, point, now[site_of[point]])
  }

  claim places(ring, now) == moved(places(ring, points), moves)

  prove every point in outline { destination(points[point], moves) == now[site_of[point]] }
}
