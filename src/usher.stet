// Takes a spectator through the afternoon: the match, a guess, and what to watch next.
import io
import ./canvas { Canvas }
import ./dougal { hint_about, sealed_lips }
import ./keyboard
import ./message { Message }
import ./projector { Projector, Reel }
import ./replay
import ./script { Captions, Script }
import ./show { Booking, Show }
import ./subject { Subject }
import ./surface
import ./verdict

// `input` is none if the spectator isn't to be asked anything, or has no more to say.
pub data Usher { projector: Projector, input: io.Reader? }

const guess_prompt = Captions {
  narration: "One stone to go. Those misses can't be an accident. What are they drawing?",
  aside: "Type a guess, or hint, or just press Enter.",
}

const menu = "Type r (replay with the wax), n (next match), m and a message, or q (quit)."

type Choice = replay | next_match | smuggle(Text) | quit

fn parse_choice(line: Str) -> Choice? {
  (word, rest) = line.trim().cut(' ')
  match (word.lower_ascii()[..], rest) {
    ("r" | "replay", none) => :replay
    ("n" | "next", none) => :next_match
    ("m" | "message", _) => :smuggle(rest else "")
    ("" | "q" | "quit", none) => :quit
    else => none
  }
}

pub fn Usher.host(edit self, take first: Show, starts_with_replay: Bool) {
  claim before surface.draw_mark { starts_with_replay or Usher.play_match returned _ }

  var show = first, is_replay = starts_with_replay
  loop {
    remark = if is_replay { @play_replay(show) } else { @play_match(show) }
    next = @ask_what_next(show, is_replay, remark) else return
    (show, is_replay) = take next
  }
}

// Returns the show to play next, and whether as a replay, or none to stop.
fn Usher.ask_what_next(edit self, show: Show, was_replay: Bool, remark: Str) -> (Show, Bool)? {
  stage = @projector.stage
  backdrop = if was_replay {
    replay.frame(show.game, stage, show.game.tape.last_tick())
  } else {
    show.frame(show.last_tick())
  }

  var narration: Text = remark
  loop {
    if @input is none { return none }
    @projector.prompt(backdrop, Captions { narration, aside: menu })
    match parse_choice(try @read_line()) {
      some(:replay) => return (show, true)
      some(:next_match) => {
        seed = show.seed +% 1
        return (@book(seed, Subject.portrait_for(seed)), false)
      }
      some(:smuggle(typed)) => {
        note = Message(typed) catch e {
          narration = "Sorry, {e}"
          continue
        }

        return (@book(show.seed, :note(note)), false)
      }
      some(:quit) => return none
      none => narration = "The umpire can't find that in the rule book."
    }
  }
}

// The menu only offers portraits and messages, which are never too much to draw.
fn Usher.book(self, seed: u32, subject: Subject) -> Show {
  Show.of(Booking { seed, subject }, @projector.stage) else panic("the stones reach every stroke")
}

// Returns what to say about the spectator's guess.
fn Usher.play_match(edit self, show: Show) -> Text {
  // The guess comes before any frame of the final stone, and the replay's wax stays out of it.
  // A line that asks for a hint doesn't count.
  claim before Show.frame(_, tick) {
    tick < show.game.final_throw_tick
      or (last Usher.read_line returned line and not asks_for_hint(line else ""))
  }

  claim never uses surface.draw_mark

  // It comes no sooner than it has to: all that leads up to that stone is played first.
  claim before Show.frame(_, tick) {
    tick >= show.game.final_throw_tick or Usher.read_line never called
  }

  claim before Usher.read_line {
    any Projector.run(_, reel) returned _ {
      reel.from == 0 and reel.to + 1 == show.game.final_throw_tick
    }
  }

  // Dougal has to be asked, and he cracks only once.
  claim before hint_about {
    last Usher.read_line returned some(line) and asks_for_hint(line)
  }

  claim before hint_about { hint_about never returned some(_) }

  // What's judged is the line that closed the question, and Agnes knows whether he cracked.
  claim before verdict.judge(_, judged, was_helped) {
    last Usher.read_line returned line
      and judged == (line else "")
      and was_helped == (hint_about returned some(_))
  }

  script = Script(show)
  pause = show.game.final_throw_tick - 1
  build_up = Reel { from: 0, to: pause, ticks_per_frame: 4, highlights: script.highlights() }
  @play(build_up, tick => (show.frame(tick), script.captions(tick)))

  (guess, had_hint) = @ask_for_guess(show.frame(pause), show.subject)

  finale = Reel { ..build_up, from: pause + 1, to: show.last_tick(), ticks_per_frame: 3 }
  @play(finale, tick => (show.frame(tick), script.captions(tick)))
  "That was match {show.seed}. {verdict.judge(show.subject, guess, had_hint)}"
}

// Returns the guess, which is blank if there's none, and whether Dougal gave a hint before it.
fn Usher.ask_for_guess(edit self, backdrop: Canvas, about: Subject) -> (Text, Bool) {
  var captions = guess_prompt, had_hint = false
  if @input is not none { @projector.project((backdrop, captions)) }
  loop {
    line = @read_line() else ""
    if not asks_for_hint(line) { return (line, had_hint) }

    if not had_hint and hint_about(about) is some(hint) {
      had_hint = true
      captions.narration = hint
      @projector.reply(backdrop, captions, hint)
    } else {
      // This goes on the second line, so that a hint stays on the first.
      refusal = Captions { ..captions, aside: "{sealed_lips} {captions.aside}" }
      @projector.reply(backdrop, refusal, sealed_lips)
    }
  }
}

fn asks_for_hint(line: Str) -> Bool { line.trim().equals_no_case_ascii("hint") }

fn Usher.play_replay(edit self, show: Show) -> Text {
  (game, stage) = (show.game, @projector.stage)
  reel = Reel {
    from: game.ends[0].first_tick,
    to: game.tape.last_tick(),
    ticks_per_frame: 7,
    highlights: replay.highlights(game),
  }

  @play(reel, tick => (replay.frame(game, stage, tick), replay.captions(game, tick)))
  "Every line was a stone's own path. The umpire has asked to keep the tape."
}

// What's typed at the keyboard meanwhile counts for nothing.
fn Usher.play(edit self, reel: Reel, draw: fn(Size) -> (Canvas, Captions)) {
  @projector.run(reel, draw)
  if edit @input is some(reader) { keyboard.forget_typing(edit reader) }
}

fn Usher.read_line(edit self) -> Text? {
  edit reader = @input else return none
  line = reader.read_line() else {
    @input = none
    return none
  }

  line.utf8_lossy()
}
