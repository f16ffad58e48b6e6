// What it means for the wax to be the picture. The inks have to agree, as well as the places, since
// the thaw relies on them to hide the giveaways.
import ./geometry { Point, distance }
import ./picture { Stroke }
import ./sheet { Ink }
import ./tape { Mark }

// Both ends of every mark are close to a stroke.
pub spec fn has_no_strays(wax: [Mark], picture: [Stroke]) -> Bool {
  every mark in wax {
    is_beside(picture, mark.ink, mark.from) and is_beside(picture, mark.ink, mark.to)
  }
}

pub spec fn is_beside(picture: [Stroke], ink: Ink, at: Point) -> Bool {
  any stroke in picture {
    stroke.ink == ink and any near in stroke.path { is_close(at, near) }
  }
}

// This is about a dot of an 80-column terminal.
pub spec fn is_close(wax: Point, wanted: Point) -> Bool { distance(wax, wanted) <= 1.5 }

pub spec fn is_part_of(picture: [Stroke], ink: Ink, path: [Point]) -> Bool {
  every at in path { is_in(picture, ink, at) }
}

pub spec fn is_in(picture: [Stroke], ink: Ink, at: Point) -> Bool {
  any stroke in picture { stroke.ink == ink and has_point(stroke.path, at) }
}

pub spec fn has_point(path: [Point], at: Point) -> Bool {
  any each in path { identical(each, at) }
}

// Every point of the picture has the end of a mark close to it.
pub spec fn has_no_gaps(wax: [Mark], picture: [Stroke]) -> Bool {
  every stroke in picture {
    every at in stroke.path { is_waxed(wax, stroke.ink, at) }
  }
}

pub spec fn is_waxed(wax: [Mark], ink: Ink, at: Point) -> Bool {
  any mark in wax {
    mark.ink == ink and (is_close(mark.from, at) or is_close(mark.to, at))
  }
}
