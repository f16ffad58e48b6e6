import ./drawing { Drawing }
import ./fixtures { boat }
import ./message { Message }
import ./portrait { Animal }

// The verdict for someone who had no hint.
fn verdict_on(about: Subject, guess: Str) -> Str { judge(about, guess, had_hint: false) }

const near_words = ["umpire", "ref", "face", "portrait", "message", "note", "letter", "word"]

test "an animal's name is right, whatever punctuation is around it" {
  animal = each(Animal.all)
  guess =
    each("", "a ", "(", "“", "umpire/") + animal.name + each("", ", maybe", "'s head", ")", "…")
  expect verdict_on(Subject.portrait(animal), guess).starts_with("You guessed it")
}

test "a message is right, if it's typed as it was sent" {
  pieces = ["Gran", "8", " ", "<3", "♥", "’", "'", "?", "\"", ":)"]
  typed = pieces[each(0..pieces.size)] + pieces[each(0..pieces.size)]
  if typed.is_blank() { return }

  about = Subject.note(Message(typed))
  expect verdict_on(about, typed).starts_with("You guessed it")
  expect verdict_on(about, "maybe {typed}").starts_with("You guessed it")
  expect verdict_on(about, "a hat!").starts_with("You guessed wrong")
}

test "another word for the umpire is close" {
  expect verdict_on(Subject.portrait(:walrus), "the referee").starts_with("You were close")
}

test "a word that's close doesn't count inside another word" {
  index = each(0..near_words.size)
  word = near_words[index]
  about = if index < 4 { Subject.portrait(:owl) } else { Subject.note(Message("hi")) }
  expect verdict_on(about, "a {word}, maybe").starts_with("You were close")
  expect verdict_on(about, "some {word}s").starts_with("You were close")
  expect verdict_on(about, each("s{word}", "{word}fish")).starts_with("You guessed wrong")
}

test "spaces and punctuation can't make a right guess wrong" {
  (about, guess) = each(
    (Subject.note(Message("it's ok")), each("its ok", "It's O.K.", "maybe itsok")),
    (Subject.note(Message("dont go")), "Don't go!"),
    (Subject.note(Message("?")), "?"),
    (Subject.portrait_for(5), each("puffer fish", "a puffer fish", "puffer-fish?")),
    (Subject.portrait_for(4), each("an owl's head", "An OWL?")),
    (Subject.portrait(:walrus), "a walrus, I think"),
    (Subject.note(Message("hi bob!")), "hi  Bob"),
    (Subject.note(Message("Gran <3")), "Gran <3"),
  )
  expect verdict_on(about, guess).starts_with("You guessed it")
}

test "a guess with other letters, or with the answer inside its words, is wrong" {
  (about, guess) = each(
    (Subject.note(Message("it's ok")), each("it is ok", "bits ok")),
    (Subject.portrait_for(5), each("a fish", "fish puffer")),
    (Subject.portrait_for(4), each("a bowl", "slow lorry", "owls")),
    (Subject.portrait(:walrus), "a firefly"),
    (Subject.note(Message("?")), each("a hat", "!")),
  )
  expect verdict_on(about, guess).starts_with("You guessed wrong")
}

test "words aren't run together to make a close guess" {
  expect verdict_on(Subject.portrait_for(4), "the umpire").starts_with("You were close")
  expect verdict_on(Subject.portrait_for(4), "the um pire").starts_with("You guessed wrong")
}

// Every list of up to four of these words. They're alike, so that a guess can have false starts.
fn small_guesses() -> List<List<Text>> {
  var guesses: List<List<Text>> = [[]]
  for size in 0..4 {
    for shorter in guesses.filter(words => words.size == size) {
      for word in ["a", "8", "aa", "a8", "8a"] { guesses.push(shorter + [word]) }
    }
  }

  guesses
}

// The rule, the slow way: it tries every row of words.
fn is_right(words: [Text], letters: Str) -> Bool {
  for first in 0..words.size {
    for last in first..words.size {
      if words[first..=last].join("") == letters { return true }
    }
  }

  false
}

test "a guess is right just when a row of its words runs together into the answer" {
  letters = each("a", "a8", "aa8", "a8a8")
  about = Subject.note(Message(letters.char_list().map(c => "{c}").join(each("", " ", "'"))))
  gap = each(" ", "’", " - ")
  for words in small_guesses() {
    expect verdict_on(about, words.join(gap)).starts_with("You guessed it")
      == is_right(words, letters)
  }
}

test "any of a drawing's names is right, and a word for a drawing is close" {
  (guess, verdict) = each(
    (each("a boat", "Yacht?", "sailingboat", "a picture of a yacht"), "You guessed it"),
    (each("some doodles", "a drawing", "Pictures!", "doodle"), "You were close"),
    (
      each("boats", "sailing", "a walrus", "the umpire", "a note", "picturesque"),
      "You guessed wrong",
    ),
  )
  expect verdict_on(Subject.drawing(Drawing(boat)), guess).starts_with(verdict)
}

test "a hint changes the verdict on a right guess, and no other" {
  about = Subject.portrait(:owl)
  expect judge(about, "owl", had_hint: true) == "You guessed it! Agnes knows exactly who talked."
  guess = each("", "the umpire", "a hat")
  expect judge(about, guess, had_hint: true) == verdict_on(about, guess)
}
