import math { tau }
import ./drawing { Drawing }
import ./effort { hardest_throws }
import ./fixtures {
  Digit, Height, Kind, Width, boat, dots_in, drawing_show, expect_faithful, intended_picture,
  many_sided_ring, note_show, piped, portrait_show, rounded_box, show_of, small, text_of,
  zigzag_curve,
}
import ./geometry { Point, distance, distance_to_boards, point }
import ./portrait { Animal }
import ./sheet { hack }
import ./stage { Dot }
import ./tape { Mark }

fn text_at(afternoon: Show, tick: Size) -> Text { text_of(afternoon.frame(tick)) }

test "the sideline changes with the afternoon" {
  afternoon = portrait_show(1)
  start = text_at(afternoon, 0)
  expect start.contains("COCOA!") and start.contains("o  O") and start.contains("( : )")
  expect text_at(afternoon, afternoon.game.boots_tick()).contains("BOOTS!")

  end = text_at(afternoon, afternoon.reveal_tick())
  expect end.contains("CANOES") and end.contains("#--#") and end.contains("~_H_>")
}

test "every frame fits its stage" (seed: u16, width: Width, height: Height, moment: u16) {
  sized = Stage.within(width, height)
  afternoon = portrait_show(seed, sized)
  lines = afternoon.frame(Int(moment) % (afternoon.last_tick() + 1)).lines(false)
  expect lines.size == sized.height()
  expect lines.all(line => line.char_count() <= sized.width)
}

test "the umpire gets every stone but the one that's out on the water" {
  (revenge, sign) =
    each((Revenge.teapots, "_nn_"), (Revenge.whiskers, "=<"), (Revenge.flowerpots, "*\\/*"))
  afternoon = Show { ..portrait_show(1), revenge }
  expect text_at(afternoon, afternoon.revenge_tick()).count(sign) == 0
  expect text_at(afternoon, afternoon.last_tick()).count(sign) == 7
  expect text_at(afternoon, afternoon.last_tick()).contains("(^m^)")
}

test "the islands get a duck each, besides the four on the water" {
  afternoon = Show { ..portrait_show(1), revenge: :islands }
  end = text_at(afternoon, afternoon.last_tick())
  expect end.count("\\_o<") + end.count(">o_/") == 7 + 4
}

test "a show's stones draw its own subject" (seed: u32, kind: Kind) {
  afternoon = show_of(kind, "Pub at 8?", seed, small)
  expect_faithful(intended_picture(afternoon), afternoon.game)
}

test "a fast stone doesn't start its line early" {
  new_job = "Congratulations on your new job Sam!"
  afternoon = if each(true, false) {
    note_show(new_job, each(75, 117, 159))
  } else {
    portrait_show(each(324, 334))
  }

  expect_faithful(intended_picture(afternoon), afternoon.game)
}

fn dots_at(afternoon: Show, tick: Size) -> Set<Dot> { dots_in(text_at(afternoon, tick)) }

fn dots_laid(afternoon: Show, is_wanted: fn(Mark) -> Bool) -> Set<Dot> {
  marks = afternoon.game.tape.wax.filter(is_wanted)
  Set.of(marks.flat_map(mark => copy afternoon.puddles.stage.dots_along(mark.from, mark.to)[..]))
}

// Measures the frames themselves, against the one that reveals the picture.
fn expect_secret_kept(afternoon: Show) {
  revealed = dots_at(afternoon, afternoon.reveal_tick())
  giveaways = dots_laid(afternoon, mark => mark.ink is :giveaway).intersection(revealed)
  guess_tick = afternoon.game.final_throw_tick - 1
  for tick in [guess_tick / 2, guess_tick - 200, guess_tick] {
    shown = dots_at(afternoon, tick)
    expect 3 * shown.size <= revealed.size
    expect 20 * shown.intersection(giveaways).size <= giveaways.size
  }
}

test "no frame before the final stone shows much of the picture, on any stage" (
  seed: u32,
  kind: Kind,
  width: Width,
  height: Height,
) {
  sized = Stage.within(width, height)
  expect_secret_kept(show_of(kind, "Pub at 8?", seed, sized))
}

test "the shares hold in dots, though a border has more of them to a step than a letter has" {
  expect_secret_kept(note_show("Happy birthday Gran <3", each(1, 21), each(small, piped)))
}

test "there's still something to guess from" {
  afternoon = portrait_show(u32(each(1..=6)), each(small, piped))
  shown = dots_at(afternoon, afternoon.game.final_throw_tick - 1)
  expect 5 * shown.size >= dots_at(afternoon, afternoon.reveal_tick()).size
}

test "the flood shows every giveaway, and all the rest that no duck or stone is sitting on" {
  sized = each(small, piped, Stage.within(320, 80))
  afternoon = if each(true, false) {
    portrait_show(u32(each(1..=6)), sized)
  } else {
    note_show("Congratulations on your new job Sam!", 1, sized)
  }

  revealed = dots_at(afternoon, afternoon.reveal_tick())
  wax = dots_laid(afternoon, _ => true)
  expect wax.has_all(revealed) and 100 * revealed.size >= 98 * wax.size
  expect revealed.has_all(dots_laid(afternoon, mark => mark.ink is :giveaway))
}

test "a frame's wax has been laid already, and has blue behind it" {
  afternoon = portrait_show(each(1, 2))
  blues = ["25m", "26m", "32m"]
  for tick in 0..afternoon.reveal_tick() by 53 {
    expect dots_laid(afternoon, mark => mark.tick <= tick).has_all(dots_at(afternoon, tick))
    for run in afternoon.frame(tick).lines(true).join("").split_text("\u{1b}[48;5;") {
      expect dots_in(run).is_empty() or blues.any(blue => run.starts_with(blue))
    }
  }
}

test "no stone is thrown through one that has stopped on the hack" {
  for sheet in portrait_show(each(140, 3036)).game.tape.snapshots {
    throw = sheet.orders.throw else continue
    for id, stone in sheet.stones {
      if id != throw.stone and stone is some(other) { expect distance(other.at, hack) > 5.0 }
    }
  }
}

// How far the deepest stone gets into the boards. One step can take it up to 2 before it rebounds.
fn depth_in_boards(afternoon: Show) -> F64 {
  var depth = 0.0
  for sheet in afternoon.game.tape.snapshots {
    for stone in sheet.stones {
      if stone is some(out) { depth = max(depth, -distance_to_boards(out.at)) }
    }
  }

  depth
}

test "a stone that shuns the house isn't swept through the boards behind it" {
  expect depth_in_boards(portrait_show(each(2215, 20_241))) < 2.0
}

test "the boards keep every stone in" (seed: u32, has_note: Bool) {
  afternoon = if has_note { note_show("?", seed) } else { portrait_show(seed) }
  expect depth_in_boards(afternoon) < 2.0
}

// A ticket that has been sent should go on playing the match that its writer saw.
test "a seed's stones travel as they did when these totals were recorded" {
  (afternoon, recorded) = each(
    (portrait_show(1), (3429, 1845, 352_919_042)),
    (portrait_show(4), (3268, 1995, 249_822_597)),
    (portrait_show(65), (2719, 1632, 240_197_405)),
    (note_show("Pub at 8?", 1), (2553, 1623, 210_581_108)),
    (note_show("Congratulations on the new job", 1), (5255, 2258, 443_923_898)),
    (note_show("Congratulations! Love you Gran", 1), (4730, 2374, 449_083_846)),
    (drawing_show(boat, 1), (1724, 812, 125_843_511)),
    (drawing_show("name box\ncurve {rounded_box}", 1), (1202, 468, 58_376_374)),
  )
  played = afternoon.game
  headings = played.tape.snapshots.sum(sheet => sheet.stones.sum(stone => stone?.heading else 0))
  expect (played.final_throw_tick, played.tape.wax.size, headings) == recorded
}

test "some of the boat's sea or sun shows before the final stone, and then all of it" (seed: u32) {
  for sized in [small, piped] {
    afternoon = drawing_show(boat, seed, sized)
    clues = dots_laid(afternoon, mark => mark.ink is :outline)
    expect dots_at(afternoon, afternoon.game.final_throw_tick - 1).has_any(clues)
    expect dots_at(afternoon, afternoon.reveal_tick()) == dots_laid(afternoon, _ => true)
  }
}

test "a drawing's names don't affect the stones" (seed: u32) {
  ship = "name ship\n" + boat.lines()[4..].join("\n")
  expect drawing_show(ship, seed).game.tape.wax == drawing_show(boat, seed).game.tape.wax
}

fn flood_of(shapes: Str, seed: u32, sized: Stage) -> Set<Dot> {
  afternoon = drawing_show("name test\n{shapes}", seed, sized)
  dots_at(afternoon, afternoon.reveal_tick())
}

test "a level line goes across the middle of the ice, and an upright one down it" (seed: u32) {
  long_way = "line " + List.filled_by(400, x => "{x},0").join(" ")
  for level in ["line 0,5 9,5", long_way] {
    dots = flood_of(level, seed, small).keys()
    (left, right) = (small.dot_of(point(16.0, 48.0)), small.dot_of(point(158.0, 52.0)))
    expect dots.all(((_, y)) => left.1 <= y <= right.1)
    for x in left.0..=right.0 { expect dots.any(dot => dot.0 == x) }
  }

  dots = flood_of("line 5,0 5,0 5,9", seed, small).keys()
  (top, bottom) = (small.dot_of(point(82.0, 14.0)), small.dot_of(point(92.0, 86.0)))
  expect dots.all(((x, _)) => top.0 <= x <= bottom.0)
  for y in top.1..=bottom.1 { expect dots.any(dot => dot.1 == y) }
}

// Whether paint that's poured at the start would stay in, without reaching the edge of the frame.
fn is_enclosed(start: Dot, walls: Set<Dot>) -> Bool {
  var painted = Set.of([start]), edge: List<Dot> = [start]
  while edge.pop() is some((x, y)) {
    if x == 0 or y == 0 or x + y > 400 { return false }
    for next in [(x - 1, y), (x + 1, y), (x, y - 1), (x, y + 1)] {
      if not walls.has(next) and not painted.has(next) {
        painted.add(next)
        edge.push(next)
      }
    }
  }

  true
}

test "a ring is unbroken, and a tiny one inside it is a dot" {
  (shapes, has_dot) = each((many_sided_ring(), false), ("circle 0,0 999\ncircle 0,0 1", true))
  sized = each(small, piped)
  dots = flood_of(shapes, u32(each(1..=4)), sized)
  expect is_enclosed(sized.dot_of(point(87.0, 30.0)), dots)

  (x, y) = sized.dot_of(point(87.0, 50.0))
  middle = dots.filter(dot => (dot.0 - x).abs() < 15 and (dot.1 - y).abs() < 15)
  expect if has_dot { 1 <= middle.size <= 5 } else { middle.is_empty() }
}

fn knot_at(at: Point) -> Text { "{(4.0 * at.x).round()},{(4.0 * at.y).round()}" }

test "a portrait that's traced as a drawing is accepted" (
  animal: Animal,
  is_smooth: Bool,
  seed: u32,
) {
  shapes = animal.portrait().map(stroke => {
    last = stroke.path.size - 1
    parts = last.ceil_div(12)
    knots = List.filled_by(parts + 1, part => knot_at(stroke.path[part * last / parts]))
    clue = if stroke.ink is :outline { "clue " } else { "" }
    "{clue}{if is_smooth { "curve" } else { "line" }} {knots.join(" ")}"
  })

  afternoon = drawing_show("name umpire\n{shapes.join("\n")}", seed)
  expect_faithful(intended_picture(afternoon), afternoon.game)
}

test "a drawing that's one line, and longer than a portrait's lines together, is accepted" {
  spiral = List.filled_by(400, i => {
    (angle, radius) = (tau * F64(i) / 20.0, F64(i) / 4.0)
    knot_at(point(110.0 + radius * angle.cos(), 110.0 + radius * angle.sin()))
  })

  expect drawing_show("name snail\ncurve {spiral.join(" ")}", u32(each(1..=3))).game.ends.size <= 5
}

type Offsets = List<(Digit, Digit)> where it.size <= 4

// A doodle starts up to 540 from the origin, so it has less room to grow than a Scale takes.
table Zoom | times: Int {
  tiny     | 1
  small    | 6
  large    | 50
}

type Keyword = line | curve | circle

data Doodle {
  is_clue: Bool,
  keyword: Keyword,
  corner: (Digit, Digit),
  zoom: Zoom,
  offsets: Offsets,
}

type Doodles = List<Doodle> where it.size <= 6

fn Doodle.text(self) -> Text {
  knots = ([(0, 0), (1, 1)] + @offsets.map(((x, y)) => (Int(x), Int(y)))).map(((x, y)) => {
    "{60 * @corner.0 + x * @zoom.times},{60 * @corner.1 + y * @zoom.times}"
  })

  parts = if @keyword is :circle {
    "{knots[0]} {@zoom.times * knots.size}"
  } else {
    knots.join(" ")
  }

  "{if @is_clue { "clue " } else { "" }}{@keyword.name} {parts}"
}

test "any small drawing is drawn whole, kept secret, and shown by the flood" (
  first: Doodle,
  others: Doodles,
  seed: u32,
) {
  doodles = [Doodle { ..first, is_clue: false }] + others
  afternoon = drawing_show("name a\n" + doodles.map(doodle => doodle.text()).join("\n"), seed)
  expect_faithful(intended_picture(afternoon), afternoon.game, others.any(other => other.is_clue))
  expect_secret_kept(afternoon)
  expect dots_at(afternoon, afternoon.reveal_tick()) == dots_laid(afternoon, _ => true)
  expect depth_in_boards(afternoon) < 2.0
}

// With 20 rows, the one that a duck swims in reaches farthest down the ice.
test "no duck sits on a drawing's top left corner" {
  sized = Stage.within(99, 27)
  expect sized.rows == 20

  corners = "name a\ncircle 0,0 1\ncircle 999,{each(520, 550)} 1"
  afternoon = drawing_show(corners, u32(each(1..=8)), sized)
  for tick in afternoon.reveal_tick()..afternoon.revenge_tick() by 45 {
    expect dots_at(afternoon, tick) == dots_laid(afternoon, _ => true)
  }
}

test "stones that are thrown harder for a ticket still draw it whole, and keep it secret" {
  zigzag = Drawing("name a\n{zigzag_curve(76)}")
  from_file = Booking { seed: u32(each(1..=4)), subject: :drawing(zigzag) }
  expect Show.of(from_file, small) is none

  from_ticket = Booking { ..from_file, is_from_ticket: true }
  afternoon = Show.of(from_ticket, small) else panic("a ticket gets a second try")
  expect_faithful(intended_picture(afternoon), afternoon.game, has_clues: false)
  expect_secret_kept(afternoon)
  expect depth_in_boards(afternoon) < 2.0
}

test "a ticket gets no second try if it has no curve" {
  zigzag = Drawing("name a\n{zigzag_curve(90).replace("curve", "line")}")
  booking = Booking { seed: 1, subject: :drawing(zigzag), is_from_ticket: true }
  expect try_once(booking, small, hardest_throws) is not none
  expect Show.of(booking, small) is none
}
