import ./drawing { Drawing }
import ./fixtures { boat }
import ./message { Message }

test "a hint gives the kind of thing, and stars for all but the first letter or digit" {
  (about, hint) = each(
    (Subject.portrait(:walrus), "an animal: W*****"),
    (Subject.portrait(:octopus), "an animal: O******"),
    (Subject.portrait(:pufferfish), "an animal: P*********"),
    (Subject.note(Message("Pub at 8?")), "a message: P** ** *?"),
    (Subject.note(Message("Happy birthday Gran <3")), "a message: H**** ******** **** ♥"),
    (Subject.note(Message("(it's 4 u)")), "a message: (I*'* * *)"),
    (Subject.note(Message(" <3  90 az ")), "a message: ♥ 9* **"),
    (Subject.note(Message("aa")), "a message: A*"),
    (Subject.drawing(Drawing(boat)), "a drawing: S****** ****"),
  )
  expect hint_about(about) == "Dougal cracks. It's {hint}"
}

fn drawing_named(names: [Str]) -> Subject {
  :drawing(Drawing(names.map(name => "name {name}\n").join("") + "circle 5,5 5"))
}

test "there's no hint if it would be the whole message, or one of a drawing's names" {
  about = each(
    Subject.note(Message(each("a", "8", "?", ":)", "<3", "I <3", "(k)", "? ! ?"))),
    drawing_named([each("x", "8!"), "cross"]),
    drawing_named([each("x ray", "xylophone"), "bones", "X"]),
  )
  expect hint_about(about) is none
}

test "a short name that the hint doesn't show is no reason to hold it back" {
  expect hint_about(drawing_named(["cross", "x"])) == "Dougal cracks. It's a drawing: C****"
  expect hint_about(drawing_named(["x ray", "xx"])) == "Dougal cracks. It's a drawing: X ***"
}

test "a message has a hint just when there's a letter or digit to hide, and it shows only one" {
  typed = List.filled_by(4, _ => each("", "q", "7", " ", "'", "<3")).join("")
  if typed.is_blank() { return }

  note = Message(typed)
  letters = typed.count("q") + typed.count("7")
  hint = hint_about(:note(note))
  expect (hint is none) == (letters < 2)
  if hint is some(said) {
    puzzle = said.strip_prefix("Dougal cracks. It's a message: ") else panic("it's a message")
    expect puzzle.count("*") == letters - 1
    expect puzzle.replace("Q", "*").replace("7", "*")
      == note.text.replace("Q", "*").replace("7", "*")
    expect note.text.starts_with(puzzle.cut('*').0)
  }
}
