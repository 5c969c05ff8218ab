// What a border is made of.
import ./outline { Outline }

// A piece of artwork, drawn as if the path ran along the x axis from 0 to `width`. It may stick out
// beyond those ends. The name is only for the caller, who gets it back on each piece.
pub data Tile { name: Text, width: F64, outlines: List<Outline> }

// Returns a tile that just draws the path.
pub fn Tile.line(width: F64) -> Tile {
  Tile { name: "line", width, outlines: [Outline.at(0, 0).line_to(width, 0)] }
}
