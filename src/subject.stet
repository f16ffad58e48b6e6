// What a match is secretly about.
import ./message { Message }
import ./picture { Picture }
import ./portrait { Animal }

pub type Subject = portrait(Animal) | note(Message)

// Seed 1 is the walrus, and the next seeds go through the other animals.
pub fn Subject.choose(seed: u32, message: Message?) -> Subject {
  if message is some(note) { return :note(note) }
  :portrait(Animal.all[(Int(seed) - 1).floor_mod(Animal.all.size)])
}

pub fn Subject.picture(self) -> Picture {
  match self {
    :portrait(animal) => animal.portrait()
    :note(note) => note.picture()
  }
}

pub fn Subject.announcement(self) -> Text {
  match self {
    :portrait(animal) => "It is an enormous portrait of the umpire as {animal.title}."
    :note(note) => "It is a message for you: {note.text}"
  }
}

// Why the final stone had to stop on the button.
pub fn Subject.finishing_touch(self, stone: Str) -> Text {
  match self {
    :portrait(_) => "{stone} is the pea in his whistle. He disallows the point."
    :note(_) => "{stone} is the wax seal. The umpire disallows the point, for passing notes."
  }
}
