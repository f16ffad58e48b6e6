// The two lines under the rink: the commentator's, and the stones'.
import random
import ./actors { duck_tick, flight_ticks }
import ./cast { Player, player }
import ./chatter { Remark, last_words, reading_ticks, remarks }
import ./game { End }
import ./revenge { march_ticks, outcome, protest, sentence }
import ./show { Show }

data Line { tick: Size, words: Text, points_at_wax: Bool = false }

pub type Script { narration: List<Line>, remarks: List<Remark>, action_shots: List<Size> }

pub data Captions { narration: Text, aside: Text }

const venues = ["Auchterfreeze", "Nether Slushby", "Loch Tepid", "Drippington", "Thaw-on-Sea"]

const insults = [
  "The umpire has just called the stones \"a lot of kettles\". They heard.",
  "Last week the umpire used one of the stones as a doorstop. They remember.",
  "The umpire says that stones have no imagination. He says it quite loudly.",
]

const sideshows = [
  "The sweepers would like it known that they are sweeping as asked.",
  "A child reports that her white crayon is missing. Nobody looks up.",
  "That shot missed by more than the width of the rink allows.",
  "The umpire checks the rule book for \"loop-the-loop\". It doesn't say.",
  "One sweeper tries reasoning with a stone. It swerves.",
  "The man from the paper has crossed out \"gripping\" and put \"damp\".",
  "There is a faint smell of wax, and a strong air of innocence.",
  "A sweeper asks if it's too late to take up darts.",
]

pub fn Script.new(show: Show) -> Script uses nothing {
  var narration = main_story(show)
  for line in side_stories(show) {
    // A side story waits for a lull, and is dropped if the match ends first.
    for tick in line.tick..show.game.final_throw_tick by 10 {
      if narration.all(other => (other.tick - tick).abs() >= reading_ticks + 30) {
        narration.push(Line { ..line, tick })
        break
      }
    }
  }

  Script {
    narration: borne_out(narration.sorted_by(line => line.tick), show),
    remarks: remarks(show.game) + closing_remarks(show),
    action_shots: [show.game.final_throw_tick + 120, show.revenge_tick() + march_ticks / 2],
  }
}

// Leaves out a line that points at wax, unless this stage shows some for as long as it would be up.
// That keeps the line before it up for longer, so this works back from the end.
fn borne_out(narration: [Line], show: Show) -> List<Line> {
  var kept = List<Line>(), until = show.last_tick()
  for line in reverse narration {
    if line.points_at_wax and not show.keeps_wax_in_view(line.tick, until) { continue }
    kept.push(line)
    until = line.tick
  }

  kept.reversed()
}

fn main_story(show: Show) -> List<Line> {
  var rng = random.stream(show.seed, 1)
  last = player(show.game.final_stone).title
  venue = venues[rng.below(venues.size)]
  var story: List<Line> = [
    Line { tick: 0, words: "Good afternoon from {venue}, where it's a little warm for curling." },
    Line { tick: reading_ticks, words: insults[rng.below(insults.size)] },
    Line {
      tick: show.game.final_throw_tick,
      words: "The final stone. {last} sets out across the water, towing a wake.",
    },
    Line {
      tick: show.reveal_tick() - 200,
      words: "It's... a good shot? It's a perfect shot! But what is THAT?",
    },
    Line { tick: show.reveal_tick(), words: show.subject.announcement() },
    Line { tick: show.reveal_tick() + 220, words: show.subject.finishing_touch(last) },
    Line { tick: show.revenge_tick(), words: sentence(show.revenge) },
    Line { tick: show.revenge_tick() + march_ticks, words: outcome(show.revenge) },
  ]
  for index, end in show.game.ends {
    story.push(Line { tick: end.last_tick, words: result_of(index, end) })
  }

  story
}

fn result_of(index: Size, end: End) -> Text {
  score = if end.scorer is some(team) { "{team.title} scores, by mistake" } else { "nobody scores" }
  sequel = if index == 0 {
    "The sweepers change into boots."
  } else {
    [
      "The stones seem oddly pleased.",
      "The umpire measures, and sighs.",
      "Someone claps, then stops.",
    ][index % 3]
  }

  "End {index + 1}: {score}. {sequel}"
}

// These are in order of importance, each with the earliest tick at which it's true.
fn side_stories(show: Show) -> List<Line> {
  final_tick = show.game.final_throw_tick
  var stories = List<Line>()

  // These count steps, so that every stage gets its captions at the same ticks. The first few dozen
  // can all be so near the shore that their cells are still dry.
  for (marks, words) in [
    (100, "Odd. There's a white line in that puddle. The water won't stick to it."),
    (250, "A line here, a curve there. A spectator thinks that it might be a map."),
  ] {
    for tick in 0..final_tick by 30 {
      if show.puddles.thaw.visible_wax(tick).size >= marks {
        stories.push(Line { tick, words, points_at_wax: true })
        break
      }
    }
  }

  // The first duck flies in from beyond the frame, so this waits until it has reached its berth.
  stories.push(Line {
    tick: duck_tick(show.game, show.puddles.thaw, 0) + flight_ticks,
    words: "Ducks are moving in. The umpire asks to see their tickets.",
  })

  stories.push(Line { tick: final_tick * 61 / 100, words: "The sun puts on its sunglasses." })
  stories.push(Line {
    tick: final_tick * 91 / 100,
    words: "The snowman has left early, by the drain.",
  })

  var rng = random.stream(show.seed, 2)
  for words in rng.sample(sideshows, sideshows.size) { stories.push(Line { tick: 450, words }) }
  stories
}

fn closing_remarks(show: Show) -> List<Remark> {
  last = show.game.final_stone
  [
    Remark { tick: show.game.final_throw_tick, speaker: last, words: last_words(player(last)) },
    Remark { tick: show.reveal_tick(), speaker: Int(Player.agnes), words: "We never missed once." },
    Remark {
      tick: show.revenge_tick() + march_ticks,
      speaker: (last + 2) % Player.all.size,
      words: protest(show.revenge),
    },
  ]
}

// A remark fades if nobody answers it.
fn Script.remark_at(self, tick: Size) -> Remark? {
  @remarks.last_where(remark => remark.tick <= tick < remark.tick + 2 * reading_ticks)
}

pub fn Script.captions(self, tick: Size) -> Captions uses nothing {
  line = @narration.last_where(line => line.tick <= tick) else panic("the story starts at tick 0")
  aside = @remark_at(tick).map(remark => "{player(remark.speaker).title}: \"{remark.words}\"")
  Captions { narration: line.words, aside: aside else "" }
}

// The ticks that tell the story, for output that can't be animated.
pub fn Script.highlights(self) -> List<Size> {
  starts = (@narration.map(line => line.tick) + @remarks.map(remark => remark.tick)).sorted()
  var ticks = List<Size>()
  for start in starts {
    // Two captions that start close together share a frame.
    if ticks.last() is some(previous) and start - previous < 60 { _ = ticks.pop() }
    ticks.push(start + 10)
  }

  (ticks + @action_shots).sorted()
}
