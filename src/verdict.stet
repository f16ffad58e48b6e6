// What the spectator is told about a guess.
import ./message { spelling }
import ./subject { Subject }
import ./words { bare_words, gives_answer, mentions }

pub fn judge(about: Subject, guess: Str, had_hint: Bool) -> Str {
  said = spelling(guess)
  if said.is_blank() { return "The stones thank you for not telling." }
  if about.answers().any(answer => gives_answer(said, answer)) {
    if had_hint { return "You guessed it! Agnes knows exactly who talked." }
    return "You guessed it! Agnes wants to know who talked."
  }

  if is_close(about, said) { return "You were close. Dougal nearly fainted." }
  "You guessed wrong, but so did the ducks."
}

// Whether the guess has a word for the right kind of thing, or its plural.
fn is_close(about: Subject, said: Str) -> Bool {
  near_misses = match about {
    :portrait(_) => "UMPIRE REF REFEREE FACE PORTRAIT"
    :note(_) => "MESSAGE NOTE LETTER WORD"
    :drawing(_) => "DRAWING PICTURE DOODLE"
  }

  bare = bare_words(said)
  near_misses.words().any(word => mentions(bare, word) or mentions(bare, "{word}S"))
}
