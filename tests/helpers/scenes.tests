// Random paths and patterns, whose artwork shows where each piece was really drawn.
import ornament {
  Border, Corner, Elastic, Mark, Options, Outline, Pattern, Piece, Point, Step, Tile, decorate,
}
import random { Rng }
import ./geometry { between, heading }
import ./paths { hem, line, rounded_frame }
import ./patterns { elbow, flag, rosette }
import ./trace { Trace }

pub data Scene { path: Outline, pattern: Pattern, options: Options, marks: List<Mark> = [] }

// A wild scene has any corners and curves. A smooth one has an everyday path, and its motifs often
// have no connector between them. An odd one is wild, but takes other turns for corners, and has
// connectors that can shrink to nothing. A fringed one has its whole border on one side of the
// path.
pub type Kind = wild | smooth | odd | fringed

pub fn random_scene(kind: Kind, seed: Int) -> Scene {
  var rng = random.new(seed)
  match kind {
    :wild => wild_scene(edit rng)
    :smooth => smooth_scene(edit rng)
    :odd => odd_scene(edit rng)
    :fringed => fringed_scene(edit rng)
  }
}

pub fn Scene.border(self) -> Border { decorate(@path, @pattern, @options, @marks) }

// Some tests name seeds that once failed, so this has to go on drawing the same numbers.
fn wild_scene(edit rng: Rng) -> Scene {
  var pattern = Pattern { steps: [], plain: lopsided("_", 1) }
  for i in 0..=rng.below(4) {
    var step = Step { motif: :rigid(lopsided("{i}", between(edit rng, 2, 20))) }
    if rng.chance(0.3) { step.motif = :flexible(random_elastic(edit rng, "{i}")) }
    if rng.chance(0.8) { step.connector = random_elastic(edit rng, "{i}") }
    pattern.steps.push(step)
  }

  if rng.chance(0.5) { pattern.start_cap = lopsided("0", between(edit rng, 1, 40)) }
  if rng.chance(0.5) { pattern.end_cap = lopsided("1", between(edit rng, 1, 40)) }
  for i in 0..rng.below(8) {
    turn = 45.0 * F64(rng.below(7) - 3)
    pattern.corners.push(corner("{i}", turn, between(edit rng, 5, 40)))
  }

  Scene { path: wild_path(edit rng), pattern, options: Options { is_symmetric: rng.chance(0.4) } }
}

fn odd_scene(edit rng: Rng) -> Scene {
  var scene = wild_scene(edit rng)
  scene.options.corner_angle = [5.0, 60.0, 100.0, 180.0][rng.below(4)]
  for edit step in scene.pattern.steps {
    if edit step.connector is some(connector) and rng.chance(0.3) { connector.min_scale = 0 }
  }

  scene
}

fn fringed_scene(edit rng: Rng) -> Scene {
  var scene = if rng.chance(0.5) { wild_scene(edit rng) } else { smooth_scene(edit rng) }
  fold_up(edit scene.pattern.plain)
  for edit step in scene.pattern.steps {
    match edit step.motif {
      :rigid(tile) => fold_up(edit tile)
      :flexible(elastic) => fold_up(edit elastic.tile)
    }

    if edit step.connector is some(connector) { fold_up(edit connector.tile) }
  }

  scene
}

fn fold_up(edit tile: Tile) {
  tile.outlines = tile.outlines.map(outline => outline.map(p => Point { x: p.x, y: p.y.abs() }))
}

// Points on a coarse grid often repeat, line up and double back.
fn coordinate(edit rng: Rng, is_on_grid: Bool) -> F64 {
  if is_on_grid { 60.0 * F64(rng.below(4)) } else { between(edit rng, -150, 150) }
}

fn wild_path(edit rng: Rng) -> Outline {
  is_on_grid = rng.chance(0.4)
  if rng.chance(0.15) {
    return Outline.ellipse(0, 0, between(edit rng, 1, 90), between(edit rng, 1, 90))
  }

  var path = Outline.at(0, 0).line_to(60, 0)
  for _ in 0..rng.below(5) {
    n = List.filled_by(6, _ => coordinate(edit rng, is_on_grid))
    curved = path.curve_to(n[0], n[1], n[2], n[3], n[4], n[5])
    path = if rng.chance(0.3) { curved } else { path.line_to(n[0], n[1]) }
  }

  if rng.chance(0.6) { path.closed() } else { path }
}

fn smooth_scene(edit rng: Rng) -> Scene {
  var pattern = Pattern { steps: [], plain: lopsided("_", 1) }
  connector_chance = [0.0, 0.4, 0.8][rng.below(3)]
  for i in 0..=rng.below(3) {
    var step = Step { motif: :rigid(random_tile(edit rng, "{i}", between(edit rng, 8, 24))) }
    if rng.chance(0.15) { step.motif = :flexible(random_elastic(edit rng, "{i}")) }
    if rng.chance(connector_chance) { step.connector = random_elastic(edit rng, "{i}") }
    pattern.steps.push(step)
  }

  if rng.chance(0.5) { pattern.start_cap = lopsided("0", between(edit rng, 4, 20)) }
  if rng.chance(0.5) { pattern.end_cap = lopsided("1", between(edit rng, 4, 20)) }
  if rng.chance(0.5) {
    pattern.corners.push(corner("0", 90, between(edit rng, 5, 15)))
  }

  Scene { path: smooth_path(edit rng), pattern, options: Options { is_symmetric: rng.chance(0.4) } }
}

fn smooth_path(edit rng: Rng) -> Outline {
  (long, short) = (between(edit rng, 90, 180), between(edit rng, 70, 110))
  radius = between(edit rng, 1, 30)
  match rng.below(5) {
    0 => rounded_frame(long, short, radius)
    1 => Outline.ellipse(0, 0, long / 2.0, short / 3.0)
    2 => hem(long, radius, short)
    3 => line(short).arc_about(short, radius, 180).line_to(0, 2.0 * radius).closed()
    else => Outline.at(0, 0).curve_to(2.0 * long, 0, 0, 2.0 * short, 0, 0).closed()
  }
}

// Every tile's first outline is a rail beside the path, and its second is the path itself.
pub fn lopsided(name: Str, width: F64) -> Tile {
  var tile = flag(name, width)
  tile.outlines.insert(1, line(width))
  tile
}

// Without its flag, a tile is its own mirror image.
fn random_tile(edit rng: Rng, name: Str, width: F64) -> Tile {
  var tile = lopsided(name, width)
  if rng.chance(0.5) { tile.outlines.truncate(2) }
  tile
}

fn random_elastic(edit rng: Rng, name: Str) -> Elastic {
  tile = random_tile(edit rng, name, between(edit rng, 3, 12))
  Elastic { tile, min_scale: between(edit rng, 0.4, 1), max_scale: between(edit rng, 1, 2) }
}

fn corner(name: Str, turn: F64, reach: F64) -> Corner {
  var piece = Corner { ..elbow(name, turn, reach), leeway: 20, may_flip: false }
  Point { x: cos, y: sin } = heading(turn)
  piece.outlines.push(Outline.at(-reach, 0).line_to(0, 0).line_to(reach * cos, reach * sin))

  // A mark on one arm shows whether the piece is reversed.
  piece.outlines.push(Outline.at(-reach, 0).line_to(-reach / 2.0, -2))
  piece
}

// Every tile is named by its position in the pattern. An opening's cap comes after the pattern's
// two.
pub fn number(piece: Piece) -> Int { piece.name.to_int() else panic("{piece.name} has no number") }

pub fn Scene.elastic_of(self, piece: Piece) -> Elastic? {
  if piece.role == :connector { return @pattern.steps[number(piece)].connector }
  if piece.role == :motif and @pattern.steps[number(piece)].motif is :flexible(elastic) {
    return elastic
  }

  none
}

pub fn Scene.rigid_artwork_of(self, piece: Piece) -> List<Outline>? {
  match piece.role {
    :motif => if @pattern.steps[number(piece)].motif is :rigid(tile) { tile.outlines } else { none }
    :cap if number(piece) >= 2 => {
      if @marks[number(piece) - 2].kind is :opening(_, cap) { cap?.outlines } else { none }
    }
    :cap => [@pattern.start_cap, @pattern.end_cap][number(piece)]?.outlines
    :medallion => if @marks[number(piece)].kind is :medallion(tile) { tile.outlines } else { none }
    :corner => @pattern.corners[number(piece)].outlines
    :connector | :plain => none
  }
}

pub fn Scene.is_ring(self) -> Bool {
  // Only a corner gets a report from a pattern whose one corner piece is too big for any.
  pattern = Pattern {
    steps: [Step { motif: :rigid(Tile.line(1e6)) }],
    corners: [rosette("O", 1e6)],
  }

  @path.is_closed and decorate(@path, pattern, @options).reports.size == 1
}

// Says whether a piece is meant to run against the path.
pub fn Scene.is_reversed(self, border: Border, piece: Piece) -> Bool {
  match piece.role {
    :medallion => false
    :cap => piece.name == "0"
    :corner => @options.is_symmetric and piece.stretch % 2 == 1
    :motif | :connector | :plain => {
      @options.is_symmetric
        and piece.from + piece.to > border.stretches[piece.stretch].length + 1e-6
    }
  }
}

// Lists each item with the one after it.
pub fn neighbors(count: Int, is_closed: Bool) -> List<(Int, Int)> {
  List.filled_by(if is_closed { count } else { max(count - 1, 0) }, i => (i, (i + 1) % count))
}

// A motif that's too wide to fit leaves each stretch to the fallback, which traces it.
pub fn traces(scene: Scene) -> List<Trace> {
  pattern = Pattern { steps: [Step { motif: :rigid(Tile.line(1e6)) }] }
  decorate(scene.path, pattern, Options { ..scene.options, is_symmetric: false }).pieces
    .map(piece => Trace { points: piece.outlines[0].points(), is_ring: scene.is_ring() })
}

// Where a piece's ends are drawn, in the order that the path meets them, and how far along its
// stretch they lie. For a rigid motif, `added` is how much more of the path it takes than its
// width.
pub data Landing { start: Point, end: Point, from: F64, to: F64, added: F64 = 0 }

pub fn landing(scene: Scene, border: Border, trace: Trace, piece: Piece) -> Landing {
  var (start, end) = (piece.outlines[1].start, piece.outlines[1].end())
  if scene.is_reversed(border, piece) { swap(edit start, edit end) }
  if piece.role != :motif or piece.placement is none {
    return Landing { start, end, from: piece.from, to: piece.to }
  }

  // A ring's stretch may start further on than the path does.
  offset = trace.locate(border.stretches[piece.stretch].start, 0)
  from = trace.locate(start, offset + piece.from) - offset
  to = trace.locate(end, offset + piece.to) - offset
  Landing { start, end, from, to, added: to - from - (end - start).length() }
}
