type ThrowSpeed = Int where 200 <= it <= 1500

fn thrown(heading: Heading, speed: Size) -> Stone {
  Stone { at: point(100.0, 50.0), heading, speed, spin: :clockwise }
}

test "an unswept stone curls the way that it spins, and stops" {
  spin = each(Spin.all)
  var stone = Stone { ..thrown(0, 600), spin }
  for _ in 0..200 { stone = stone.glided(none) }
  expect not stone.is_moving()
  expect (stone.at.y > 55.0) == (spin == :clockwise)
  expect (stone.at.y < 45.0) == (spin == :counterclockwise)
}

test "a swept stone goes as far as its range says" (speed: ThrowSpeed) {
  var stone = thrown(0, speed), traveled = 0.0
  while stone.is_moving() {
    traveled += stone.pace()
    stone = stone.glided(0)
  }

  expect traveled.is_near(thrown(0, speed).range(), 1.0)
}

test "a square hit hands over all the speed" {
  striker = thrown(0, 800)
  target = Stone { ..thrown(0, 0), at: point(107.0, 50.0) }
  expect striker.is_closing_on(target)
  expect striker.knocked_by(target).speed == 0
  expect target.knocked_by(striker).speed == 800
}

test "a knock keeps momentum and energy" (
  headings: [Heading; 3],
  first_speed: ThrowSpeed,
  second_speed: ThrowSpeed,
) {
  a = thrown(headings[0], first_speed)
  b = Stone { ..thrown(headings[1], second_speed), at: a.at + direction(headings[2]) * 7.0 }
  (new_a, new_b) = (a.knocked_by(b).velocity(), b.knocked_by(a).velocity())
  expect distance(new_a + new_b, a.velocity() + b.velocity()) < 0.002

  energy = a.velocity().length_squared() + b.velocity().length_squared()
  expect (new_a.length_squared() + new_b.length_squared() - energy).abs() < 0.004
}

test "the boards reflect a stone" {
  stone = Stone { ..thrown(4500, 700), at: point(100.0, 100.2) }
  expect stone.rebounded() == Stone { ..stone, heading: 31_500 }
}
