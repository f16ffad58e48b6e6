import ./canvas { is_dots }
import ./fixtures { portrait_show, show_of, small }

// The rink's wax, with everything else blanked out.
fn wax_of(canvas: Canvas) -> List<List<Char>> {
  canvas.lines(false).map(line => List.filled_by(small.width, column => {
    if line.char_list().get(column) is some(glyph) and is_dots(glyph) { glyph } else { ' ' }
  }))
}

test "the replay ends with the very dots that the flood revealed" {
  afternoon = show_of(each(:portrait, :note), "Pub at 8?", u32(each(1..=6)), small)
  played = afternoon.game
  var flooded = Canvas(small.width, small.height(), :ice)
  surface.draw_water(edit flooded, afternoon.puddles, afternoon.reveal_tick())
  actors.draw_stones(edit flooded, small, played, afternoon.reveal_tick())
  expect wax_of(frame(played, small, played.tape.last_tick())) == wax_of(flooded)
}

test "the replay starts on clean ice, and names the stone that draws first" {
  played = portrait_show(1).game
  first = played.tape.wax[0]
  expect wax_of(frame(played, small, first.tick - 1)).all(row => row.all(glyph => glyph == ' '))
  expect captions(played, first.tick).aside == "Crayon down: {player(first.stone).title}"
}

test "the replay shows a stone's wax in the color of its name" {
  played = portrait_show(1).game
  first = played.tape.wax[0].stone
  others_start = played.tape.wax.first_where(mark => mark.stone != first) else panic("they share")
  screen = frame(played, small, others_start.tick - 1).lines(true).join("")
  inked = screen.split_text("\u{1b}[38;5;").filter(run => run.char_list().any(is_dots))
  expect first != 0 and not inked.is_empty()
  expect inked.all(run => run.starts_with("{crayon(player(first)).code}m"))
}
