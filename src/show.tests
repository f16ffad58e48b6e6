import ./fixtures {
  Kind, boat, dots_in, drawing_show, expect_faithful, intended_picture, piped, show_of, small,
}
import ./geometry { distance, distance_to_boards }
import ./sheet { hack }
import ./stage { Dot }
import ./tape { Mark }

fn text_at(afternoon: Show, tick: Size) -> Text { afternoon.frame(tick).lines(false).join("\n") }

test "the sideline changes with the afternoon" {
  afternoon = Show(1, small)
  start = text_at(afternoon, 0)
  expect start.contains("COCOA!") and start.contains("o  O") and start.contains("( : )")
  expect text_at(afternoon, afternoon.game.boots_tick()).contains("BOOTS!")

  end = text_at(afternoon, afternoon.reveal_tick())
  expect end.contains("CANOES") and end.contains("#--#") and end.contains("~_H_>")
}

test "every frame fits its stage" (seed: u16, spare_columns: u8, spare_rows: u8, moment: u16) {
  sized = Stage.within(79 + Int(spare_columns), 23 + Int(spare_rows))
  afternoon = Show(seed, sized)
  lines = afternoon.frame(Int(moment) % (afternoon.last_tick() + 1)).lines(false)
  expect lines.size == sized.height()
  expect lines.all(line => line.char_count() <= sized.width)
}

test "the umpire gets every stone but the one that's out on the water" {
  (revenge, sign) =
    each((Revenge.teapots, "_nn_"), (Revenge.whiskers, "=<"), (Revenge.flowerpots, "*\\/*"))
  afternoon = Show { ..Show(1, small), revenge }
  expect text_at(afternoon, afternoon.revenge_tick()).count(sign) == 0
  expect text_at(afternoon, afternoon.last_tick()).count(sign) == 7
  expect text_at(afternoon, afternoon.last_tick()).contains("(^m^)")
}

test "the islands get a duck each, besides the four on the water" {
  afternoon = Show { ..Show(1, small), revenge: :islands }
  end = text_at(afternoon, afternoon.last_tick())
  expect end.count("\\_o<") + end.count(">o_/") == 7 + 4
}

test "a show's stones draw its own subject" (seed: u32, kind: Kind) {
  afternoon = show_of(kind, "Pub at 8?", seed, small)
  expect_faithful(intended_picture(afternoon), afternoon.game)
}

test "a fast stone doesn't start its line early" {
  new_job = Message("Congratulations on your new job Sam!")
  afternoon = if each(true, false) {
    Show(each(75, 117, 159), small, new_job)
  } else {
    Show(each(324, 334), small)
  }

  expect_faithful(intended_picture(afternoon), afternoon.game)
}

fn dots_at(afternoon: Show, tick: Size) -> Set<Dot> { dots_in(afternoon.frame(tick).lines(false)) }

fn dots_laid(afternoon: Show, is_wanted: fn(Mark) -> Bool) -> Set<Dot> {
  marks = afternoon.game.tape.wax.filter(is_wanted)
  Set.of(marks.flat_map(mark => copy afternoon.puddles.stage.dots_along(mark.from, mark.to)[..]))
}

// Measures the frames themselves, against the one that reveals the picture.
fn expect_secret_kept(afternoon: Show) {
  revealed = dots_at(afternoon, afternoon.reveal_tick())
  giveaways = dots_laid(afternoon, mark => mark.ink is :giveaway).intersection(revealed)
  guess_tick = afternoon.game.final_throw_tick - 1
  for tick in [guess_tick / 2, guess_tick - 200, guess_tick] {
    shown = dots_at(afternoon, tick)
    expect 3 * shown.size <= revealed.size
    expect 20 * shown.intersection(giveaways).size <= giveaways.size
  }
}

test "no frame before the final stone shows much of the picture, on any stage" (
  seed: u32,
  kind: Kind,
  spare_columns: u8,
  spare_rows: u8,
) {
  sized = Stage.within(79 + Int(spare_columns), 23 + Int(spare_rows) / 4)
  expect_secret_kept(show_of(kind, "Pub at 8?", seed, sized))
}

test "the shares hold in dots, though a border has more of them to a step than a letter has" {
  expect_secret_kept(Show(each(1, 21), each(small, piped), Message("Happy birthday Gran <3")))
}

test "there's still something to guess from" {
  afternoon = Show(u32(each(1..=6)), each(small, piped))
  shown = dots_at(afternoon, afternoon.game.final_throw_tick - 1)
  expect 5 * shown.size >= dots_at(afternoon, afternoon.reveal_tick()).size
}

test "the flood shows every giveaway, and all the rest that no duck or stone is sitting on" {
  sized = each(small, piped, Stage.within(320, 80))
  afternoon = if each(true, false) {
    Show(u32(each(1..=6)), sized)
  } else {
    Show(1, sized, Message("Congratulations on your new job Sam!"))
  }

  revealed = dots_at(afternoon, afternoon.reveal_tick())
  wax = dots_laid(afternoon, _ => true)
  expect wax.has_all(revealed) and 100 * revealed.size >= 98 * wax.size
  expect revealed.has_all(dots_laid(afternoon, mark => mark.ink is :giveaway))
}

test "a frame's wax has been laid already, and has blue behind it" {
  afternoon = Show(each(1, 2), small)
  blues = ["25m", "26m", "32m"]
  for tick in 0..afternoon.reveal_tick() by 53 {
    expect dots_laid(afternoon, mark => mark.tick <= tick).has_all(dots_at(afternoon, tick))
    for run in afternoon.frame(tick).lines(true).join("").split_text("\u{1b}[48;5;") {
      expect dots_in([run]).is_empty() or blues.any(blue => run.starts_with(blue))
    }
  }
}

test "no stone is thrown through one that has stopped on the hack" {
  for sheet in Show(each(140, 3036), small).game.tape.snapshots {
    throw = sheet.orders.throw else continue
    for id, stone in sheet.stones {
      if id != throw.stone and stone is some(other) { expect distance(other.at, hack) > 5.0 }
    }
  }
}

// How far the deepest stone gets into the boards. One step can take it up to 2 before it rebounds.
fn depth_in_boards(afternoon: Show) -> F64 {
  var depth = 0.0
  for sheet in afternoon.game.tape.snapshots {
    for stone in sheet.stones {
      if stone is some(out) { depth = max(depth, -distance_to_boards(out.at)) }
    }
  }

  depth
}

test "a stone that shuns the house isn't swept through the boards behind it" {
  expect depth_in_boards(Show(each(2215, 20_241), small)) < 2.0
}

test "the boards keep every stone in" (seed: u32, has_note: Bool) {
  afternoon = Show(seed, small, if has_note { Message("?") } else { none })
  expect depth_in_boards(afternoon) < 2.0
}

// A ticket that has been sent should go on playing the match that its writer saw.
test "a seed's stones travel as they did when these totals were recorded" {
  (afternoon, recorded) = each(
    (Show(1, small), (3429, 1845, 352_919_042)),
    (Show(4, small), (3268, 1995, 249_822_597)),
    (Show(65, small), (2719, 1632, 240_197_405)),
    (Show(1, small, Message("Pub at 8?")), (2553, 1623, 210_581_108)),
  )
  played = afternoon.game
  headings = played.tape.snapshots.sum(sheet => sheet.stones.sum(stone => stone?.heading else 0))
  expect (played.final_throw_tick, played.tape.wax.size, headings) == recorded
}

test "some of the boat's sea or sun shows before the final stone, and then all of it" (seed: u32) {
  for sized in [small, piped] {
    afternoon = drawing_show(boat, seed, sized)
    clues = dots_laid(afternoon, mark => mark.ink is :outline)
    expect dots_at(afternoon, afternoon.game.final_throw_tick - 1).has_any(clues)
    expect dots_at(afternoon, afternoon.reveal_tick()) == dots_laid(afternoon, _ => true)
  }
}

test "a drawing's names don't affect the stones" (seed: u32) {
  ship = "name ship\n" + boat.lines()[4..].join("\n")
  expect drawing_show(ship, seed).game.tape.wax == drawing_show(boat, seed).game.tape.wax
}
