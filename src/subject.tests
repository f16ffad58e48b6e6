const near_words = ["umpire", "ref", "face", "portrait", "message", "note", "letter", "word"]

test "an animal's name is right, whatever punctuation is around it" {
  animal = each(Animal.all)
  guess =
    each("", "a ", "(", "“", "umpire/") + animal.name + each("", ", maybe", "'s head", ")", "…")
  expect Subject.portrait(animal).verdict(guess).starts_with("You guessed it")
}

test "a message is right, if it's typed as it was sent" {
  pieces = ["Gran", "8", " ", "<3", "♥", "’", "'", "?", "\"", ":)"]
  typed = pieces[each(0..pieces.size)] + pieces[each(0..pieces.size)]
  if typed.is_blank() { return }

  about = Subject.note(Message(typed))
  expect about.verdict(typed).starts_with("You guessed it")
  expect about.verdict("maybe {typed}").starts_with("You guessed it")
  expect about.verdict("a hat!").starts_with("You guessed wrong")
}

test "a word that's close doesn't count inside another word" {
  index = each(0..near_words.size)
  word = near_words[index]
  about = if index < 4 { Subject.portrait(:owl) } else { Subject.note(Message("hi")) }
  expect about.verdict("a {word}, maybe").starts_with("You were close")
  expect about.verdict("some {word}s").starts_with("You were close")
  expect about.verdict(each("s{word}", "{word}fish")).starts_with("You guessed wrong")
}
