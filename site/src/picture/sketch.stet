// The outlines in Win's sketch of a climb, as SVG paths in the ground's own cells.
import ../notebook/page { Account }
import ../notebook/trail
import ../rules/course { Lump }
import ../rules/grid { Spot }
import ../rules/terrain

pub data Sketch { route: Text, roots: Text, stones: Text, pores: Text }

pub fn sketch_of(climb: Account) -> Sketch {
  obstacles = terrain.course_of(climb.venue, climb.seed).obstacles
  stones = obstacles.filter(it => it.kind == :pumice).flat_map(it => it.lumps)
  Sketch {
    route: trail.strokes(climb.marks()).map(stroke => line_through(stroke)).join(""),
    roots: obstacles.filter(it => it.kind == :root).map(it => root_outline(it.lumps)).join(""),
    stones: stones.map(circle).join(""),
    pores: stones.map(lump => line_through([lump.center])).join(""),
  }
}

// The first spot comes twice, so that a lone one is drawn as a dot.
fn line_through(spots: [Spot]) -> Text {
  first = spots.first() else return ""
  "M{first.x} {first.y}" + spots.map(spot => "L{spot.x} {spot.y}").join("")
}

// Out along the top of the root, and back underneath.
fn root_outline(lumps: [Lump]) -> Text {
  top = lumps.map(lump => lump.center.moved(0, -lump.radius))
  line_through(
    top + lumps.reversed().map(lump => lump.center.moved(0, lump.radius)) + top[..min(top.size, 1)]
  )
}

fn circle(lump: Lump) -> Text {
  half = "a{lump.radius} {lump.radius} 0 1 0"
  "M{lump.center.x - lump.radius} {lump.center.y}{half} {2 * lump.radius} 0{half} {-2 * lump.radius} 0"
}
