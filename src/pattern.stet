// What a border is made of.
import ./outline { Outline }
import ./plane { point }

// A piece of artwork, drawn as if the path ran along the x axis from 0 to `width`. It may stick out
// beyond those ends. The name is only for the caller, who gets it back on each piece.
pub data Tile { name: Text, width: F64, outlines: List<Outline> }

// A tile that bends with the path. Its length along the path stays from `min_scale` to `max_scale`
// times its width, and its height never changes.
pub data Elastic { tile: Tile, min_scale: F64, max_scale: F64 }

pub type Motif = rigid(Tile) | flexible(Elastic)

// A motif, and the connector that leads from it to the next one.
pub data Step { motif: Motif, connector: Elastic? = none }

// A rigid piece for a sharp turn, drawn with the corner at the origin and the path arriving along
// the x axis. It takes the place of the border for `reach` on either side of the corner.
pub data Corner {
  name: Text,
  reach: F64,
  outlines: List<Outline>,
  // The degrees by which the path turns in the drawing, where +90 leaves along +y. None is for a
  // piece such as a rosette, which suits any turn, and is drawn as if the path went straight on.
  turn: F64? = 90.0,
  // How many degrees a real turn may differ from that.
  leeway: F64 = 10,
  // Whether it can be flipped to turn the other way, which swaps the border's two sides.
  may_flip: Bool = true,
}

pub data Pattern {
  // The sequence that repeats.
  steps: List<Step>,
  // Each corner gets the piece whose turn is nearest, of those that suit it and have room.
  corners: List<Corner> = [],
  // Rigid pieces for the tips of an open path. Draw both as for its end, with the tip at `width`.
  // The one at the start is mirrored.
  start_cap: Tile? = none,
  end_cap: Tile? = none,
  // The fallback, which is stretched as far as it has to be.
  plain: Tile = Tile.line(1),
}

pub type Role = motif | connector | corner | cap | plain | medallion

// A motif or a connector, in the one form that's used to lay out both.
internal data Part { tile: Tile, role: Role, is_rigid: Bool, min_scale: F64, max_scale: F64 }

// Returns a tile that just draws the path.
pub fn Tile.line(width: F64) -> Tile {
  Tile { name: "line", width, outlines: [Outline.at(0, 0).line_to(width, 0)] }
}

internal fn Tile.stretched_to(self, width: F64) -> Tile {
  outlines = @outlines.map(outline => outline.map(p => point(p.x / @width * width, p.y)))
  Tile { name: @name, width, outlines }
}

// Lists the cycle that rows are cut from: each motif, after the connector that leads to it.
internal fn Pattern.parts(self) -> List<Part?> {
  var parts = List<Part?>()
  for i, step in @steps {
    previous = @steps[(i + @steps.size - 1) % @steps.size]
    parts.push(previous.connector.map(connector => connector.part(:connector)))
    parts.push(match step.motif {
      :rigid(tile) => Part { tile, role: :motif, is_rigid: true, min_scale: 1, max_scale: 1 }
      :flexible(elastic) => elastic.part(:motif)
    })
  }

  parts
}

fn Elastic.part(self, role: Role) -> Part {
  Part { tile: @tile, role, is_rigid: false, min_scale: @min_scale, max_scale: @max_scale }
}

internal fn Part.rigid_width(self) -> F64 {
  if @is_rigid { @tile.width } else { 0.0 }
}

// How far the border reaches to each side of the path, as the least and greatest y in its tiles.
internal data Depth { low: F64 = 0, high: F64 = 0 }

internal fn Depth.greatest(self) -> F64 { max(-@low, @high) }

internal fn Pattern.depth(self, tolerance: F64) -> Depth {
  var depth = @plain.depth(tolerance)
  for part in @parts() {
    if part is some(present) { depth.take_in(present.tile, tolerance) }
  }

  depth
}

internal fn Tile.depth(self, tolerance: F64) -> Depth {
  var depth = Depth {}
  depth.take_in(self, tolerance)
  depth
}

fn Depth.take_in(edit self, tile: Tile, tolerance: F64) {
  for outline in tile.outlines {
    for p in outline.map(p => point(0, p.y)).flatten(tolerance) {
      self = Depth { low: min(@low, p.y), high: max(@high, p.y) }
    }
  }
}
