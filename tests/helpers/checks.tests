// The rules in NOTES.md that any scene has to keep, judged only by what a caller gets back.
import ornament { Border, Elastic, Options, decorate }
import ./geometry { is_near }
import ./scenes { Scene, neighbors, number }

pub fn expect_covered_once(scene: Scene) {
  has_openings = scene.marks.any(mark => mark.kind is :opening(_, _))
  Border { pieces, stretches, .. } = scene.border()
  length = stretches.sum(stretch => stretch.length)
  expect pieces.all(piece => piece.from <= piece.to)
  expect pieces.sum(piece => piece.to - piece.from).is_near(length, 1e-4)

  for (i, j) in neighbors(pieces.size, scene.path.is_closed) {
    (a, b) = (pieces[i], pieces[j])
    passed = if a.stretch != b.stretch or j == 0 { stretches[a.stretch].length } else { 0.0 }
    expect (a.to - passed).is_near(b.from, 1e-4)

    // Where two stretches have no piece in common, an opening may part them.
    if has_openings and passed > 0.0 and b.role is not :corner | :medallion { continue }

    // Two rigid pieces can't be drawn to each other.
    if a.placement is not none and b.placement is not none { continue }
    ends = [b.outlines[0].start, b.outlines[0].end()]
    expect ends.any(p => is_near(p, a.outlines[0].start) or is_near(p, a.outlines[0].end()))
  }
}

pub fn expect_undistorted(scene: Scene) {
  for piece in scene.border().pieces {
    artwork = scene.rigid_artwork_of(piece) else continue
    drawn = artwork.flat_map(outline => outline.points())
    placed = piece.outlines.flat_map(outline => outline.points())
    expect placed.size == drawn.size
    expect piece.placement is some(placement) and placed == drawn.map(p => placement.apply(p))
    for i in 0..drawn.size {
      for j in 0..i {
        expect (placed[i] - placed[j]).length().is_near((drawn[i] - drawn[j]).length(), 1e-9)
      }
    }
  }
}

pub fn expect_within_limits(scene: Scene) {
  for piece in scene.border().pieces {
    Elastic { tile, min_scale, max_scale } = scene.elastic_of(piece) else continue
    expect min_scale - 1e-4 <= (piece.to - piece.from) / tile.width <= max_scale + 1e-4

    points = piece.outlines[1].points()
    drawn = neighbors(points.size, false).sum(((i, j)) => (points[j] - points[i]).length())
    slack = 1e-3
    expect min_scale * tile.width - slack <= drawn <= max_scale * tile.width + slack
  }
}

pub fn expect_in_order(scene: Scene) {
  border = decorate(
    scene.path,
    scene.pattern,
    Options { ..scene.options, is_symmetric: false },
    scene.marks,
  )

  // A plain stretch is listed as none.
  var motifs = List<Int?>()
  for i, stretch in border.stretches {
    own = border.pieces.filter(piece => piece.stretch == i and piece.role == :motif)
    expect own.size == stretch.motif_count
    expect own.all(piece => 0.0 <= piece.from and piece.to <= stretch.length)
    for piece in own { motifs.push(number(piece)) }
    if own.is_empty() { motifs.push(none) }

    reports = border.reports.count(report => {
      report.stretch == i
        and (report.problem is :wrong_length | :too_curved | :breaks_sequence
          or report.problem is :wrong_count and scene.marks.any(mark => mark.kind is :count(_)))
    })

    expect reports == if own.is_empty() { 1 } else { 0 }
  }

  for (i, j) in neighbors(motifs.size, scene.path.is_closed) {
    if motifs[i] is some(a) and motifs[j] is some(b) {
      expect b == (a + 1) % scene.pattern.steps.size
    }
  }
}
