test "a diamond is symmetric, with its top and bottom in the middle" {
  layout = arrange(4, [(0, 1), (0, 2), (1, 3), (2, 3)])
  expect layout.corners.map(corner => (corner.x, corner.y))
    == [(128.0, 20.0), (20.0, 138.0), (236.0, 138.0), (128.0, 256.0)]
}

test "boxes are reordered so that arrows don't cross" {
  corners = arrange(5, [(0, 1), (0, 2), (1, 4), (2, 3)]).corners
  expect (corners[1].x < corners[2].x) == (corners[4].x < corners[3].x)
}

test "only one arrow of a circle points up" {
  expect arrange(3, [(0, 1), (1, 2), (2, 0)]).routes.map(route => route.points_up)
    == [false, false, true]
}

type Number = Int where 0 <= it < 7

fn touches(point: Point, corner: Point) -> Bool {
  corner.x <= point.x <= corner.x + box_width and corner.y <= point.y <= corner.y + box_height
}

test "boxes fit and don't overlap, and an arrow touches its own two and no other" (
  pairs: List<(Number, Number)>,
) {
  arrows = Set.of(pairs.map(((from, to)) => (Int(from), Int(to))))
    .keys()
    .filter(arrow => arrow.0 != arrow.1)
  layout = arrange(7, arrows)
  for box, corner in layout.corners {
    expect 0.0 < corner.x < layout.width - box_width and 0.0 < corner.y < layout.height - box_height
    for other in layout.corners[..box] {
      expect other.y != corner.y or (other.x - corner.x).abs() > box_width
    }
  }

  for at, (from, to) in arrows {
    route = layout.routes[at]
    points = if route.points_up { route.points.reversed() } else { route.points }
    expect touches(points[0], layout.corners[from])
      and touches(points[points.size - 1], layout.corners[to])
    expect points[1..points.size - 1].all(
      point => not layout.corners.any(corner => touches(point, corner))
    )
  }
}
