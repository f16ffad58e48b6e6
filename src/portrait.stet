// The umpire, as the stones see him. x is measured from the middle of the rink.
import ./picture { Picture, curve, oval, pairs, strokes }

pub table Animal | title: Str {
  walrus         | "a walrus"
}

pub fn Animal.portrait(self) -> Picture {
  animal = match self {
    :walrus => walrus()
  }

  cap() + whistle() + animal
}

// Every portrait wears his striped cap.
fn cap() -> Picture {
  strokes(:outline, [
    curve([(-26, 21), (-21, 11), (0, 7), (21, 11), (26, 21)]),
    curve([(-42, 25), (-24, 22), (0, 21), (24, 22), (38, 24)]),
  ]) + pairs(:outline, [curve([(7, 8), (10, 21)])])
}

// The whistle is drawn around the button, so that the final stone becomes its pea.
fn whistle() -> Picture {
  strokes(:outline, [
    oval(86.0, 50.0, 11.0, 11.0),
    curve([(86, 39), (62, 39)]),
    curve([(75, 47), (62, 47)]),
    curve([(62, 39), (62, 47)]),
    curve([(85, 32), (85, 20)]),
    curve([(94, 35), (102, 26)]),
  ])
}

fn walrus() -> Picture {
  body = pairs(:outline, [
    curve([(28, 23), (37, 34), (44, 52), (58, 66), (68, 80), (71, 93)]),
    curve([(38, 72), (40, 93)]),
    curve([(53, 72), (56, 93)]),
  ])
  flippers = strokes(:outline, [
    curve([(63, 72), (78, 68), (94, 62), (101, 66), (92, 79), (70, 87)]),
    curve([(-58, 66), (-78, 70), (-96, 82), (-97, 89), (-86, 90), (-70, 86)]),
  ])
  face = pairs(:giveaway, [
    oval(16.0, 33.0, 4.0, 3.5),
    curve([(0, 49), (3, 60), (15, 66), (29, 62), (32, 52), (22, 44), (8, 43)]),
    curve([(23, 65), (23, 80), (17, 94)]),
    curve([(10, 65), (12, 80), (17, 94)]),
    curve([(18, 51), (36, 49), (52, 51)]),
    curve([(15, 57), (36, 56), (59, 59)]),
  ])
  nose = strokes(:giveaway, [oval(0.0, 44.0, 8.0, 5.0)])
  body + flippers + face + nose
}

test "a portrait leaves the stones room to turn" {
  for stroke in each(Animal.all).portrait() {
    expect stroke.path.all(at => 6.0 <= at.x <= 214.0 and 5.5 <= at.y <= 94.5)
  }
}
