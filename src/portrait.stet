// The umpire, as the stones see him. x is measured from the middle of the rink.
import ./picture { Picture, oval, pairs, strokes }
import ./spline { legacy_curve }

pub table Animal | title: Str {
  walrus         | "a walrus"
  octopus        | "a seven-armed octopus"
  moose          | "a moose"
  owl            | "an owl"
  pufferfish     | "a pufferfish"
  elephant       | "an elephant"
}

pub fn Animal.portrait(self) -> Picture {
  animal = match self {
    :walrus => walrus()
    :octopus => octopus()
    :moose => moose()
    :owl => owl()
    :pufferfish => pufferfish()
    :elephant => elephant()
  }

  cap() + whistle() + animal
}

// Every portrait wears his striped cap.
fn cap() -> Picture {
  strokes(:outline, [
    legacy_curve([(-26, 21), (-21, 11), (0, 7), (21, 11), (26, 21)]),
    legacy_curve([(-42, 25), (-24, 22), (0, 21), (24, 22), (38, 24)]),
  ]) + pairs(:outline, [legacy_curve([(7, 8), (10, 21)])])
}

// The whistle is drawn around the button, so that the final stone becomes its pea.
fn whistle() -> Picture {
  strokes(:outline, [
    oval(86.0, 50.0, 11.0, 11.0),
    legacy_curve([(86, 39), (62, 39)]),
    legacy_curve([(75, 47), (62, 47)]),
    legacy_curve([(62, 39), (62, 47)]),
    legacy_curve([(85, 32), (85, 20)]),
    legacy_curve([(94, 35), (102, 26)]),
  ])
}

fn walrus() -> Picture {
  body = pairs(:outline, [
    legacy_curve([(28, 23), (37, 34), (44, 52), (58, 66), (68, 80), (71, 93)]),
    legacy_curve([(38, 72), (40, 93)]),
    legacy_curve([(53, 72), (56, 93)]),
  ])
  flippers = strokes(:outline, [
    legacy_curve([(63, 72), (78, 68), (94, 62), (101, 66), (92, 79), (70, 87)]),
    legacy_curve([(-58, 66), (-78, 70), (-96, 82), (-97, 89), (-86, 90), (-70, 86)]),
  ])
  face = pairs(:giveaway, [
    oval(16.0, 33.0, 4.0, 3.5),
    legacy_curve([(0, 49), (3, 60), (15, 66), (29, 62), (32, 52), (22, 44), (8, 43)]),
    legacy_curve([(23, 65), (23, 80), (17, 94)]),
    legacy_curve([(10, 65), (12, 80), (17, 94)]),
    legacy_curve([(18, 51), (36, 49), (52, 51)]),
    legacy_curve([(15, 57), (36, 56), (59, 59)]),
  ])
  nose = strokes(:giveaway, [oval(0.0, 44.0, 8.0, 5.0)])
  body + flippers + face + nose
}

fn octopus() -> Picture {
  head = pairs(:outline, [legacy_curve([(25, 23), (35, 34), (35, 49), (27, 60)])])
  arms = pairs(:giveaway, [
    legacy_curve([(0, 68), (3, 82), (10, 92), (20, 92), (23, 85)]),
    legacy_curve([(10, 68), (13, 80), (23, 85)]),
    legacy_curve([(10, 68), (26, 76), (38, 90), (52, 92), (58, 84)]),
    legacy_curve([(22, 65), (34, 72), (44, 83), (58, 84)]),
  ])
  long_arms = strokes(:outline, [
    legacy_curve([(27, 60), (45, 63), (64, 71), (80, 68), (88, 61)]),
    legacy_curve([(22, 65), (44, 70), (66, 79), (84, 75), (88, 61)]),
    legacy_curve([(-27, 60), (-45, 63), (-66, 72), (-84, 74), (-92, 64)]),
    legacy_curve([(-22, 65), (-44, 70), (-68, 80), (-90, 81), (-92, 64)]),
  ])
  waving_arm = strokes(:giveaway, [
    legacy_curve([(-35, 44), (-52, 47), (-64, 38), (-70, 20), (-85, 14), (-95, 24), (-88, 33)]),
    legacy_curve([(-32, 53), (-54, 56), (-71, 44), (-77, 26), (-85, 23), (-88, 33)]),
  ])
  eyes = pairs(:giveaway, [oval(14.0, 38.0, 8.0, 8.0), legacy_curve([(12, 36), (12, 41)])])
  frown = strokes(:giveaway, [legacy_curve([(-11, 58), (0, 53), (11, 58)])])
  head + arms + long_arms + waving_arm + eyes + frown
}

fn moose() -> Picture {
  antlers = pairs(:giveaway, [
    legacy_curve([(27, 22), (42, 31), (58, 29), (70, 20), (74, 8)]),
    legacy_curve([(74, 8), (67, 16), (60, 17), (59, 8)]),
    legacy_curve([(59, 8), (53, 17), (46, 17), (44, 8)]),
    legacy_curve([(44, 8), (38, 16), (26, 18)]),
  ])
  head = pairs(:outline, [
    legacy_curve([(21, 23), (22, 38), (19, 52)]),
    legacy_curve([(22, 35), (34, 35), (47, 43)]),
    legacy_curve([(47, 43), (33, 47), (21, 43)]),
    legacy_curve([(30, 72), (50, 78), (62, 93)]),
    legacy_curve([(42, 76), (44, 93)]),
  ])
  face = pairs(:giveaway, [oval(10.0, 35.0, 4.0, 4.0), oval(13.0, 66.0, 4.0, 5.5)])
  snout =
    strokes(:giveaway, [oval(0.0, 70.0, 30.0, 22.0), legacy_curve([(-16, 82), (0, 79), (16, 82)])])
  hoof = strokes(:outline, [
    legacy_curve([(56, 84), (72, 74), (80, 62)]),
    legacy_curve([(62, 93), (82, 82), (92, 61)]),
  ])
  pine = strokes(:outline, [
    legacy_curve([(-88, 42), (-100, 78)]),
    legacy_curve([(-88, 42), (-75, 78)]),
    legacy_curve([(-100, 78), (-75, 78)]),
    legacy_curve([(-88, 78), (-88, 92)]),
  ])
  antlers + head + face + snout + hoof + pine
}

fn owl() -> Picture {
  body = pairs(:outline, [
    legacy_curve([(26, 18), (38, 14), (48, 7)]),
    legacy_curve([(48, 7), (42, 28), (44, 50), (42, 72), (26, 89)]),
    legacy_curve([(26, 70), (24, 82)]),
    legacy_curve([(12, 72), (11, 82)]),
  ])
  wings = strokes(:outline, [
    legacy_curve([(-44, 48), (-66, 38), (-98, 36)]),
    legacy_curve([(-98, 36), (-90, 50), (-74, 52)]),
    legacy_curve([(-88, 52), (-78, 64), (-62, 63)]),
    legacy_curve([(-74, 65), (-60, 75), (-42, 72)]),
    legacy_curve([(44, 56), (66, 65), (96, 62)]),
    legacy_curve([(96, 62), (86, 75), (70, 74)]),
    legacy_curve([(80, 76), (62, 83), (40, 75)]),
    legacy_curve([(-80, 92), (-30, 89), (20, 90), (72, 93)]),
  ])
  face = pairs(:giveaway, [
    oval(18.0, 42.0, 16.0, 15.0),
    oval(15.0, 43.0, 4.5, 4.5),
    legacy_curve([(8, 55), (0, 70)]),
  ])
  body + wings + face
}

fn pufferfish() -> Picture {
  body = strokes(:outline, [
    legacy_curve([
      (24, 22),
      (44, 38),
      (47, 62),
      (26, 82),
      (-10, 85),
      (-42, 72),
      (-51, 50),
      (-42, 32),
      (-26, 22),
    ]),
    legacy_curve([(-50, 46), (-70, 36), (-92, 22)]),
    legacy_curve([(-92, 82), (-70, 68), (-49, 60)]),
    legacy_curve([(-62, 48), (-79, 42)]),
    legacy_curve([(-62, 57), (-79, 62)]),
    legacy_curve([(46, 65), (64, 68), (84, 62)]),
    legacy_curve([(84, 62), (68, 79), (40, 73)]),
  ])
  spines = strokes(:giveaway, [
    legacy_curve([(41, 34), (53, 27)]),
    legacy_curve([(47, 52), (58, 54)]),
    legacy_curve([(34, 78), (44, 89)]),
    legacy_curve([(17, 85), (21, 94)]),
    legacy_curve([(-2, 86), (-2, 94)]),
    legacy_curve([(-20, 84), (-25, 94)]),
    legacy_curve([(-36, 77), (-46, 88)]),
    legacy_curve([(-43, 33), (-55, 27)]),
    legacy_curve([(-29, 60), (-38, 63)]),
    legacy_curve([(-19, 69), (-26, 76)]),
  ])
  face = strokes(:giveaway, [
    oval(-11.0, 42.0, 10.0, 10.0),
    oval(23.0, 42.0, 10.0, 10.0),
    legacy_curve([(-8, 40), (-8, 46)]),
    legacy_curve([(20, 40), (20, 46)]),
    oval(7.0, 66.0, 11.0, 7.0),
    legacy_curve([(1, 66), (13, 66)]),
  ])
  tail_fin = strokes(:giveaway, [legacy_curve([(-92, 22), (-84, 52), (-92, 82)])])
  body + spines + tail_fin + face
}

fn elephant() -> Picture {
  ears = pairs(:outline, [
    legacy_curve([(25, 26), (40, 29), (53, 31), (57, 46), (52, 66), (38, 72), (25, 56)]),
  ])
  head = strokes(:outline, [
    legacy_curve([(24, 23), (27, 42), (23, 59), (12, 66)]),
    legacy_curve([(-24, 23), (-27, 42), (-23, 59), (-11, 65)]),
    legacy_curve([(-44, 72), (-62, 80), (-72, 93)]),
    legacy_curve([(-52, 77), (-54, 93)]),
    legacy_curve([(-68, 24), (-80, 16)]),
    legacy_curve([(-72, 42), (-90, 40)]),
    legacy_curve([(-70, 58), (-86, 64)]),
  ])
  trunk = strokes(:giveaway, [
    legacy_curve([(8, 50), (11, 68), (26, 80), (52, 80), (72, 73), (81, 61)]),
    legacy_curve([(-9, 50), (-8, 72), (14, 90), (52, 91), (80, 81), (91, 61)]),
    legacy_curve([(32, 81), (31, 88)]),
    legacy_curve([(56, 80), (58, 87)]),
  ])
  face = pairs(:giveaway, [oval(13.0, 37.0, 4.0, 4.0)]) + strokes(:giveaway, [
    legacy_curve([(-21, 61), (-25, 74), (-36, 85)]),
    legacy_curve([(-12, 65), (-19, 79), (-36, 85)]),
    legacy_curve([(-5, 58), (0, 60), (5, 58)]),
    legacy_curve([(-3, 68), (3, 69), (7, 66)]),
  ])
  ears + head + trunk + face
}

test "a portrait leaves the stones room to turn" {
  for stroke in each(Animal.all).portrait() {
    expect stroke.path.all(at => 6.0 <= at.x <= 214.0 and 5.5 <= at.y <= 94.5)
  }
}

test "a portrait's eyes are giveaways, and so is a good part of the rest" {
  (animal, eye) = each(
    (Animal.walrus, (16.0, 33.0)),
    (Animal.octopus, (14.0, 38.0)),
    (Animal.moose, (10.0, 35.0)),
    (Animal.owl, (15.0, 43.0)),
    (Animal.pufferfish, (-11.0, 42.0)),
    (Animal.elephant, (13.0, 37.0)),
  )
  picture = animal.portrait()
  eyes = picture.filter(
    stroke => stroke.path.all(at => (at.x - 110.0 - eye.0).hypot(at.y - eye.1) < 11.0)
  )
  expect not eyes.is_empty() and eyes.all(stroke => stroke.ink is :giveaway)

  hidden = picture.filter(stroke => stroke.ink is :giveaway)
  expect 5 * hidden.sum(stroke => stroke.path.size) >= picture.sum(stroke => stroke.path.size)
}
