import ./fixtures { dots_in, portrait_show, show_of, small, text_of }

test "the replay ends with the very dots that the flood revealed" {
  afternoon = show_of(each(:portrait, :note), "Pub at 8?", u32(each(1..=6)), small)
  played = afternoon.game
  var flooded = Canvas(small.width, small.height(), :ice)
  surface.draw_water(edit flooded, afternoon.puddles, afternoon.reveal_tick())
  actors.draw_stones(edit flooded, small, played, afternoon.reveal_tick())
  expect dots_in(text_of(frame(played, small, played.tape.last_tick())))
    == dots_in(text_of(flooded))
}

test "the replay starts on clean ice, and names the stone that draws first" {
  played = portrait_show(1).game
  first = played.tape.wax[0]
  expect dots_in(text_of(frame(played, small, first.tick - 1))).is_empty()
  expect captions(played, first.tick).aside == "Crayon down: {player(first.stone).title}"
}

test "the replay shows a stone's wax in the color of its name" {
  played = portrait_show(1).game
  first = played.tape.wax[0].stone
  others_start = played.tape.wax.first_where(mark => mark.stone != first) else panic("they share")
  screen = frame(played, small, others_start.tick - 1).lines(true).join("")
  inked = screen.split_text("\u{1b}[38;5;").filter(run => not dots_in(run).is_empty())
  expect first != 0 and not inked.is_empty()
  expect inked.all(run => run.starts_with("{crayon(player(first)).code}m"))
}
