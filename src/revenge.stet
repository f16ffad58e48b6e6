// What the umpire does about it. He walks along the bench, and deals with each stone as he passes.
import ./actors { draw_duck }
import ./canvas { Canvas }
import ./sheet { StoneId, stone_count }
import ./sideline { bench_column, draw_umpire }
import ./stage { Stage }

pub const march_ticks = 330

pub type Revenge = teapots | islands | whiskers | flowerpots

pub table sentence(revenge: Revenge) -> Str {
  :teapots    => "The umpire consults Rule 9: anything round with a handle is a teapot."
  :islands    => "The umpire rules that a rock in water is an island, and up for rent."
  :whiskers   => "The umpire finds the crayon. He finds that he, too, can draw."
  :flowerpots => "The umpire sentences the artists to a summer in his rock garden."
}

pub table outcome(revenge: Revenge) -> Str {
  :teapots    => "The stones will be serving at his birthday party, and every one after."
  :islands    => "Each stone now belongs to a duck, on a ninety-nine-year lease."
  :whiskers   => "Every stone gets whiskers. As they well know, it doesn't wash off."
  :flowerpots => "They're planted with daisies, in a very straight row. No curling allowed."
}

pub table protest(revenge: Revenge) -> Str {
  :teapots    => "I have never been so full of Earl Grey in my life."
  :islands    => "Mine's building an extension."
  :whiskers   => "No feeling for line. None at all."
  :flowerpots => "Something is living under me."
}

// `elapsed` counts from his first step. `escaped` is the final stone, who isn't on the bench.
pub fn Revenge.draw(self, edit canvas: Canvas, stage: Stage, elapsed: Size, escaped: StoneId) {
  umpire = elapsed * (stage.width + 8) / march_ticks - 4
  row = stage.bench_row()
  for id in 0..stone_count {
    column = bench_column(stage, id)
    if id == escaped or column > umpire { continue }
    match self {
      :teapots => {
        canvas.write(column - 3, row, "C", :brown, :white)
        canvas.write(column + 2, row, "_/", :brown, :white)
        canvas.stamp(
          column - 2,
          row - 1,
          [if elapsed / 20 % 2 == 0 { "_nn_  s" } else { "_nn_ s" }],
          :yellow,
        )
      }
      :islands => draw_duck(edit canvas, column, row - 1, id % 2 == 1)
      :whiskers => {
        canvas.write(column - 4, row, ">=", :white, :black)
        canvas.write(column + 2, row, "=<", :white, :black)
      }
      :flowerpots => canvas.write(column - 2, row - 1, "*\\/*", :yellow, :green)
    }
  }

  draw_umpire(edit canvas, umpire, row - 1 - elapsed / 15 % 2, :furious)
}
