import ./sheet { Broom, Throw, hack }

const idle = Orders { brooms: [Broom { at: hack }; 4] }

test "only a moving stone with its crayon down leaves wax" {
  var pressing = idle
  for id in 0..stone_count { pressing.crayons[id] = :outline }

  var tape = Tape(idle)
  throw = Throw { stone: 3, heading: 0, speed: 300, spin: :clockwise }
  tape.record(Orders { ..pressing, throw })
  for _ in 0..10 { tape.record(idle) }
  expect tape.wax.is_empty()

  for _ in 0..100 { tape.record(pressing) }
  expect tape.wax.size == 41
  expect tape.wax.all(mark => mark.stone == 3)
  expect tape.wax[0].tick == 12
  expect tape.wax.last()?.to == tape.now().stones[3]?.at
}
