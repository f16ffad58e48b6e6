// Dougal is the stone who can't keep a secret. These are his two replies to someone who asks for a
// hint.
import ./subject { Subject }
import ./words { gives_answer, is_in_word }

// What he says if he has already given his hint, or has none to give.
pub const sealed_lips = "Dougal's lips are sealed."

// What he lets slip. It's none if that would be the secret itself, as with "A" or ":)".
pub fn hint_about(subject: Subject) -> Text? {
  puzzle = hangman(subject.answers()[0])
  if subject.answers().any(answer => gives_answer(puzzle, answer)) { return none }

  kind = match subject {
    :portrait(_) => "an animal"
    :note(_) => "a message"
    :drawing(_) => "a drawing"
  }

  "Dougal cracks. It's {kind}: {puzzle}"
}

// Has a star for each letter and digit but the first.
fn hangman(answer: Str) -> Text {
  claim result.char_list().count(shown => shown is 'A'..='Z' | '0'..='9') <= 1

  var puzzle = "", has_started = false
  for letter in answer.chars {
    invariant puzzle.char_list().count(shown => shown is 'A'..='Z' | '0'..='9')
      <= if has_started { 1 } else { 0 }

    puzzle.push_char(if has_started and is_in_word(letter) { '*' } else { letter })
    if is_in_word(letter) { has_started = true }
  }

  puzzle
}
