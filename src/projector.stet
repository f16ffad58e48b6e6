// Prints frames as whole lines. On a terminal each one replaces the last. Anywhere else, only the
// highlights are printed, one below another, like a comic strip.
import tasks
import ./canvas { Canvas }
import ./script { Captions }
import ./stage { Stage }

pub type Pace = Int where 1 <= it <= 20

pub data Projector { stage: Stage, has_color: Bool, is_animated: Bool, pace: Pace }

// A stretch of a match, from `from` up to and including `to`.
pub data Reel { from: Size, to: Size, ticks_per_frame: Size, highlights: List<Size> }

const frame_time = 66ms

const to_top_left = "\u{1b}[H"
const clear_rest_of_line = "\u{1b}[K"
const clear_below = "\u{1b}[J"

pub fn Projector.run(self, reel: Reel, draw: fn(Size) -> (Canvas, Captions)) {
  if not @is_animated {
    for tick in reel.highlights {
      if reel.from <= tick <= reel.to { @project(draw(tick)) }
    }

    return
  }

  for tick in reel.from..reel.to by reel.ticks_per_frame * @pace {
    due = Clock.monotonic() + frame_time
    @project(draw(tick))
    if tasks.sleep(max(due - Clock.monotonic(), 0ms)) is not :woke { return }
  }

  @project(draw(reel.to))
}

// Changes the captions of the frame that was printed last. Stills don't repeat the picture.
pub fn Projector.prompt(self, backdrop: Canvas, captions: Captions) {
  if @is_animated {
    @project((backdrop, captions))
  } else {
    Console.print("{captions.narration}\n{captions.aside}")
  }
}

// Like `prompt`, but stills keep their old captions in view, so they only get the line that's new.
pub fn Projector.reply(self, backdrop: Canvas, captions: Captions, new_line: Str) {
  if @is_animated { @project((backdrop, captions)) } else { Console.print(new_line) }
}

pub fn Projector.project(self, take frame: (Canvas, Captions)) {
  lines = captioned(@stage, frame.0, frame.1).lines(@has_color)
  if @is_animated {
    Console.print(to_top_left + lines.join("{clear_rest_of_line}\n") + clear_below)
  } else {
    Console.print(lines.join("\n") + "\n")
  }
}

fn captioned(stage: Stage, take canvas: Canvas, captions: Captions) -> Canvas {
  canvas.write(1, stage.bench_row() + 1, captions.narration, :black)
  canvas.write(1, stage.bench_row() + 2, captions.aside, :purple)
  canvas
}
