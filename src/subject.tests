const near_words = ["umpire", "ref", "face", "portrait", "message", "note", "letter", "word"]

test "an animal's name is right, whatever punctuation is around it" {
  animal = each(Animal.all)
  guess =
    each("", "a ", "(", "“", "umpire/") + animal.name + each("", ", maybe", "'s head", ")", "…")
  expect Subject.portrait(animal).verdict(guess).starts_with("You guessed it")
}

test "a message is right, if it's typed as it was sent" {
  pieces = ["Gran", "8", " ", "<3", "♥", "’", "'", "?", "\"", ":)"]
  typed = pieces[each(0..pieces.size)] + pieces[each(0..pieces.size)]
  if typed.is_blank() { return }

  about = Subject.note(Message(typed))
  expect about.verdict(typed).starts_with("You guessed it")
  expect about.verdict("maybe {typed}").starts_with("You guessed it")
  expect about.verdict("a hat!").starts_with("You guessed wrong")
}

test "a word that's close doesn't count inside another word" {
  index = each(0..near_words.size)
  word = near_words[index]
  about = if index < 4 { Subject.portrait(:owl) } else { Subject.note(Message("hi")) }
  expect about.verdict("a {word}, maybe").starts_with("You were close")
  expect about.verdict("some {word}s").starts_with("You were close")
  expect about.verdict(each("s{word}", "{word}fish")).starts_with("You guessed wrong")
}

test "spaces and punctuation can't make a right guess wrong" {
  (about, guess) = each(
    (Subject.note(Message("it's ok")), each("its ok", "It's O.K.", "maybe itsok")),
    (Subject.note(Message("dont go")), "Don't go!"),
    (Subject.note(Message("?")), "?"),
    (Subject.choose(5, none), each("puffer fish", "a puffer fish", "puffer-fish?")),
    (Subject.choose(4, none), "an owl's head"),
  )
  expect about.verdict(guess).starts_with("You guessed it")
}

test "a guess with other letters, or with the answer inside its words, is wrong" {
  (about, guess) = each(
    (Subject.note(Message("it's ok")), each("it is ok", "bits ok")),
    (Subject.choose(5, none), each("a fish", "fish puffer")),
    (Subject.choose(4, none), each("a bowl", "slow lorry", "owls")),
  )
  expect about.verdict(guess).starts_with("You guessed wrong")
}

test "words aren't run together to make a close guess" {
  expect Subject.choose(4, none).verdict("the umpire").starts_with("You were close")
  expect Subject.choose(4, none).verdict("the um pire").starts_with("You guessed wrong")
}
