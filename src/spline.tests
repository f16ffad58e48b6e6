import ./geometry { distance }
import ./picture { evenly_spaced, spacing }

test "a legacy curve passes through its knots, in even steps" {
  path = evenly_spaced(legacy_curve([(0, 0), (20, 10), (30, 40)]))
  for knot in [point(0.0, 0.0), point(20.0, 10.0), point(30.0, 40.0)] {
    expect path.any(at => distance(at, knot) <= spacing)
  }

  for i in 1..path.size {
    expect distance(path[i - 1], path[i]).is_near(spacing, 0.001)
  }
}
