// What a match is secretly about.
import ./drawing { Drawing }
import ./easel
import ./message { Message, spelling }
import ./picture { Picture }
import ./portrait { Animal }
import ./words { bare_words, gives_answer, mentions }

pub type Subject = portrait(Animal) | note(Message) | drawing(Drawing)

// Seed 1 is the walrus, and the next seeds go through the other animals.
pub fn Subject.portrait_for(seed: u32) -> Subject {
  :portrait(Animal.all[(Int(seed) - 1).floor_mod(Animal.all.size)])
}

pub fn Subject.picture(self) -> Picture {
  match self {
    :portrait(animal) => animal.portrait()
    :note(note) => note.picture()
    :drawing(drawing) => easel.picture(drawing.shapes)
  }
}

pub fn Subject.announcement(self) -> Text {
  match self {
    :portrait(animal) => "It is an enormous portrait of the umpire as {animal.title}."
    :note(note) => "It is a message for you: {note.text}"
    :drawing(drawing) => "It is a drawing for you: {drawing.names[0].text}"
  }
}

// Why the final stone had to stop on the button.
pub fn Subject.finishing_touch(self, stone: Str) -> Text {
  match self {
    :portrait(_) => "{stone} is the pea in his whistle. He disallows the point."
    :note(_) => "{stone} is the wax seal. The umpire disallows the point, for passing notes."
    :drawing(_) => "{stone} is the signature. The umpire disallows the point, for graffiti."
  }
}

// What a right guess has to say. Any of them will do.
pub fn Subject.answers(self) -> List<Text> {
  match self {
    :portrait(animal) => [spelling(animal.name)]
    :note(note) => [note.text]
    :drawing(drawing) => drawing.names.map(name => name.text)
  }
}

pub fn Subject.verdict(self, guess: Str, had_hint: Bool = false) -> Str {
  said = spelling(guess)
  near_misses = match self {
    :portrait(_) => "UMPIRE REF REFEREE FACE PORTRAIT"
    :note(_) => "MESSAGE NOTE LETTER WORD"
    :drawing(_) => "DRAWING PICTURE DOODLE"
  }

  if said.is_blank() { return "The stones thank you for not telling." }
  if @answers().any(answer => gives_answer(said, answer)) {
    if had_hint { return "You guessed it! Agnes knows exactly who talked." }
    return "You guessed it! Agnes wants to know who talked."
  }

  bare = bare_words(said)
  if near_misses.words().any(word => mentions(bare, word) or mentions(bare, "{word}S")) {
    return "You were close. Dougal nearly fainted."
  }

  "You guessed wrong, but so did the ducks."
}

expect Subject.portrait(:owl).verdict("An OWL?").starts_with("You guessed it")
expect Subject.portrait(:owl).verdict("a bowl").starts_with("You guessed wrong")
expect Subject.portrait(:owl).verdict("the umpire").starts_with("You were close")
expect Subject.note(Message("hi bob!")).verdict("hi  Bob").starts_with("You guessed it")
expect Subject.note(Message("?")).verdict("a hat").starts_with("You guessed wrong")
expect Subject.portrait(:walrus).verdict("a walrus, I think").starts_with("You guessed it")
expect Subject.portrait(:walrus).verdict("a firefly").starts_with("You guessed wrong")
expect Subject.portrait(:walrus).verdict("the referee").starts_with("You were close")
expect Subject.note(Message("Gran <3")).verdict("Gran <3").starts_with("You guessed it")
expect Subject.note(Message("?")).verdict("!").starts_with("You guessed wrong")
