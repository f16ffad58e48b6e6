// What a match is secretly about.
import ./drawing { Drawing }
import ./easel
import ./message { Message, spelling }
import ./picture { Picture }
import ./portrait { Animal }

pub type Subject = portrait(Animal) | note(Message) | drawing(Drawing)

// Seed 1 is the walrus, and the next seeds go through the other animals.
pub fn Subject.portrait_for(seed: u32) -> Subject {
  :portrait(Animal.all[(Int(seed) - 1).floor_mod(Animal.all.size)])
}

pub fn Subject.picture(self) -> Picture {
  match self {
    :portrait(animal) => animal.portrait()
    :note(note) => note.picture()
    :drawing(drawing) => easel.picture(drawing.shapes)
  }
}

pub fn Subject.announcement(self) -> Text {
  match self {
    :portrait(animal) => "It is an enormous portrait of the umpire as {animal.title}."
    :note(note) => "It is a message for you: {note.text}"
    :drawing(drawing) => "It is a drawing for you: {drawing.names[0].text}"
  }
}

// Why the final stone had to stop on the button.
pub fn Subject.finishing_touch(self, stone: Str) -> Text {
  match self {
    :portrait(_) => "{stone} is the pea in his whistle. He disallows the point."
    :note(_) => "{stone} is the wax seal. The umpire disallows the point, for passing notes."
    :drawing(_) => "{stone} is the signature. The umpire disallows the point, for graffiti."
  }
}

// What a right guess has to say. Any of them will do.
pub fn Subject.answers(self) -> List<Text> {
  match self {
    :portrait(animal) => [spelling(animal.name)]
    :note(note) => [note.text]
    :drawing(drawing) => drawing.names.map(name => name.text)
  }
}
