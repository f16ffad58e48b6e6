const idle = Orders { brooms: [Broom { at: hack }; broom_count] }

fn stone_at(x: F64, y: F64, heading: Heading, speed: Size) -> Stone {
  Stone { at: point(x, y), heading, speed, spin: :clockwise }
}

fn sheet_with(stones: [Stone]) -> Snapshot {
  var sheet = Snapshot { orders: idle }
  for id, stone in stones { sheet.stones[id] = stone }
  sheet
}

fn energy(sheet: Snapshot) -> F64 { sheet.stones.sum(stone => (stone?.pace() else 0.0).powi(2)) }

test "a broom turns only its own stone, and only within reach" {
  (x, id, heading) = each((55.0, 0, 915), (66.0, 0, 15), (55.0, 1, 15))
  var orders = idle
  orders.brooms[2] = Broom { at: point(x, 50.0), brushing: Brushing { stone: id, sweep: 900 } }
  expect sheet_with([stone_at(50.0, 50.0, 0, 800)]).next(orders).stones[0]?.heading == heading
}

test "a stone that's in play can't be thrown again" {
  throw = Throw { stone: 0, heading: 0, speed: 900, spin: :clockwise }
  sheet = sheet_with([stone_at(50.0, 20.0, 0, 0)])
  expect sheet.next(Orders { ..idle, throw }).stones == sheet.stones
  expect sheet_with([]).next(Orders { ..idle, throw }).stones[0]?.at == hack
}

test "a glancing hit knocks both stones sideways" {
  sheet = sheet_with([stone_at(50.0, 50.0, 0, 800), stone_at(55.5, 55.0, 0, 0)]).next(idle)
  expect sheet.knocks[0] == 1 and sheet.knocks[1] == 0
  expect sheet.stones[0] is some(striker) and striker.velocity().y < -0.3
  expect sheet.stones[1] is some(target) and target.velocity().y > 0.3
}

test "a pile-up makes no energy, and comes to rest on the rink" (headings: [Heading; stone_count]) {
  var sheet = sheet_with([])
  for id, heading in headings {
    sheet.stones[id] = stone_at(4.0 + F64(id % 3) * 7.5, 4.0 + F64(id / 3) * 7.5, heading, 700)
  }

  for _ in 0..600 {
    next = sheet.next(idle)
    expect energy(next) <= energy(sheet)
    sheet = next
  }

  expect sheet.is_still()
  expect sheet.stones.all(
    stone => stone is some(resting) and min(resting.at.x, resting.at.y) > -2.0
  )
}

test "stones that touch without closing go on as if they were alone" {
  (heading, speed) = each((0, 0), (0, 900), (9000, 800), (0, 800))
  stones = [stone_at(50.0, 50.0, 18_000, each(0, 500)), stone_at(55.0, 50.0, heading, speed)]
  sheet = sheet_with(stones).next(idle)
  expect sheet.knocks.all(knock => knock is none)
  for id, stone in stones { expect sheet.stones[id] == stone.glided(none) }
}

test "the boards only turn a stone that's heading into them" {
  (x, y, inward) =
    each((-0.9, 50.0, 500), (220.9, 50.0, 18_500), (99.0, -0.9, 9500), (99.0, 100.9, 27_500))
  leaving = stone_at(x, y, inward, 300)
  expect sheet_with([leaving]).next(idle).stones[0] == leaving.glided(none)

  hitting = stone_at(x, y, (inward + 18_000) % 36_000, 300)
  expect sheet_with([hitting]).next(idle).stones[0]?.heading == (inward - 1015).floor_mod(36_000)
}
