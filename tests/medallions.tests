// Rigid tiles that are centered on a mark, outside the sequence.
import ornament { Border, Mark, Outline, Pattern, Piece, Point, Tile, decorate }
import ./helpers/geometry { heading, is_at, is_near }
import ./helpers/paths { line }
import ./helpers/patterns { beads, block, blocks, cornered, crest, flags, thread }
import ./helpers/readings {
  connectors, counts, lengths, plain_parts, problems, rails_meet, reading,
}

const frame = Outline.rectangle(0, 0, 104, 78)
const ring = Outline.circle(0, 0, 50)

fn medallions(border: Border) -> List<Piece> {
  border.pieces.filter(piece => piece.role == :medallion)
}

// Lists the stretch and the point of each report on a medallion.
fn left_out(border: Border) -> Text {
  reports = border.reports.filter(report => report.problem == :no_room_for_medallion)
  reports.map(report => "{report.stretch}:{Outline { start: report.at }.svg_path()}").join(" ")
}

test "two stretches meet at a medallion, and the sequence carries on across it" {
  border = decorate(line(140), blocks(), marks: [crest(42, 9)])
  expect reading(border) == "AB MCABCAB" and connectors(border) == [4.0]
  expect lengths(border) == [42.0, 98.0] and border.reports.is_empty()

  [piece] = medallions(border) else panic("there's one")
  expect piece.outlines[1].svg_path() == "M32,0 L52,0 L52,-2 Z"
  expect piece.stretch == 1 and piece.from.is_near(-10, 1e-9) and piece.to.is_near(10, 1e-9)
  expect piece.placement is some(placement) and is_at(placement.origin, 32, 0)
}

test "one that would overlap an earlier one or pass a tip is reported, and changes nothing else" {
  border = decorate(line(140), blocks(), marks: [crest(42, 9), crest(55, 0), crest(135, 0)])
  expect Border { ..border, reports: [] } == decorate(line(140), blocks(), marks: [crest(42, 9)])
  expect left_out(border) == "1:M55,0 1:M135,0" and border.reports.size == 2
}

test "on a ring, it rests both ends on the path across the start, and the sequence closes" {
  border = decorate(ring, blocks(), marks: [crest(0, -80, 28)])
  expect counts(border) == [21] and border.reports.is_empty()
  expect connectors(border, 2) == [3.43]

  ends = border.pieces[0].outlines[1].points()
  expect is_near(ends[0], Point { x: -14, y: -48 }, 0.01)
  expect is_near(ends[1], Point { x: 14, y: -48 }, 0.01)
  expect rails_meet(decorate(ring, flags("AB"), marks: [crest(0, -80, 28), crest(70, 9)]), true)
}

test "one that comes before a frame's first corner begins the first stretch" {
  path = Outline.at(52, 0).line_to(104, 0).line_to(104, 78).line_to(0, 78).line_to(0, 0).closed()
  starts = [45.0, 52.0, 70.0].map(x => {
    decorate(path, blocks(), marks: [crest(x, 0)]).stretches[0].start.x.round_to(6)
  })

  expect starts == [104.0, 52.0, 70.0]
}

// Says whether a medallion of 20 is set at each of two points on the x axis.
fn is_set(path: Outline, pattern: Pattern, others: [Mark], xs: [F64; 2]) -> List<Bool> {
  xs.map(x => left_out(decorate(path, pattern, marks: [crest(x, 0)] + others)) == "")
}

test "it may touch a tip, a cap, a corner's piece or room, or an opening, but not overlap one" {
  capped = Pattern { ..blocks(), end_cap: block(">", 6) }
  expect is_set(line(140), capped, [], [10, 9.999]) == [true, false]
  expect is_set(line(140), capped, [], [124, 124.001]) == [true, false]
  expect is_set(frame, blocks(), [], [13, 12.999]) == [true, false]
  expect is_set(frame, cornered(blocks("A")), [], [87, 87.001]) == [true, false]
  expect is_set(line(140), blocks(), [Mark.corner(70, 0)], [60, 60.001]) == [true, false]

  (bare, edged) = (Mark.opening(50, 0, 24), Mark.opening(50, 0, 24, block("|", 6)))
  expect is_set(line(140), blocks(), [bare], [28, 28.001]) == [true, false]
  expect is_set(line(140), blocks(), [edged], [78, 77.999]) == [true, false]
}

test "two that touch are both set, and the stretch between them is reported" {
  border = decorate(line(140), blocks(), marks: [crest(62, 0), crest(42, 0)])
  expect reading(border) == "AB M MCABCA"
  expect problems(border) == [(1, :wrong_length)] and plain_parts(border) == ""
  expect left_out(decorate(line(140), blocks(), marks: [crest(62, 0), crest(42.001, 0)]))
    == "0:M42.001,0"
}

test "so are six that touch round a ring, but not a wider one across its start" {
  marks = List.filled_by(6, i => {
    Point { x, y } = heading(60.0 * F64(i) - 90.0) * 80.0
    crest(x, y, 50)
  })

  expect medallions(decorate(ring, blocks(), marks: marks)).size == 6
  wider = crest(marks[5].at.x, marks[5].at.y, 50.1)
  expect medallions(decorate(ring, blocks(), marks: [marks[0], wider])).size == 1
  expect medallions(decorate(ring, blocks(), marks: [wider, marks[0]])).size == 1
}

test "it's left out of a bend that's too tight to bridge" {
  hairpin = line(100).arc_about(100, 5, 180).line_to(0, 10)
  expect left_out(decorate(hairpin, blocks(), marks: [crest(120, 5, 9)])) == ""
  expect left_out(decorate(hairpin, blocks(), marks: [crest(120, 5, 10)])) == "0:M105,5"
  expect left_out(decorate(ring, blocks(), marks: [crest(0, 80, 120)])) == "0:M0,50"
}

test "one that's left out doesn't keep a ring from starting further on" {
  pattern = beads("A", 24, thread(6, 0.99, 1.01))
  ovals = List.filled_by(300, i => Outline.ellipse(0, 0, 70.0 + F64(i) / 10.0, 30))
  oval = ovals.first_where(oval => decorate(oval, pattern).stretches[0].start != oval.start)
    else panic("one of them starts further on")

  border = decorate(oval, pattern, marks: [crest(0, 80, 500)])
  expect Border { ..border, reports: [] } == decorate(oval, pattern) and border.reports.size == 1
}

test "it's reported with the nearest stretch, and reports stay in order along the path" {
  marks = [crest(56, 0), crest(50, 0), crest(44, 0), Mark.opening(50, 0, 24), crest(2, 0)]
  expect left_out(decorate(line(140), blocks(), marks: marks)) == "0:M2,0 0:M44,0 0:M50,0 1:M56,0"

  around = [Mark.opening(0, 0, 40), crest(0, 5), crest(110, -5), crest(0, 0), crest(0, 75)]
  border = decorate(frame, cornered(blocks("A")), marks: around)
  expect left_out(border) == "0:M0,0 1:M104,0 3:M0,75 3:M0,5"
  expect border.reports[3].problem == :wrong_length

  at_tips = [
    Mark.opening(0, 0, 20),
    Mark.opening(140, 0, 20),
    crest(139, 0),
    crest(1, 0),
    crest(70, 0),
  ]
  expect left_out(decorate(line(140), blocks(), marks: at_tips)) == "0:M1,0 1:M139,0"
}

test "its height doesn't count toward the room at corners" {
  tall = block("M", 20, -30, 30)
  border = decorate(frame, blocks("A"), marks: [Mark.medallion(45, 0, tall)])
  expect plain_parts(border).starts_with("0:0-3 1:56-59 2:0-3 2:75-78 ")
}

test "its tile is checked, even if it would be left out" {
  bad = each(F64.nan(), F64.infinity(), -1e200)
  expect decorate(line(140), blocks(), marks: [crest(0, 0, bad)]) fails :bad_size("M")
  expect decorate(line(140), blocks(), marks: [crest(0, 0, 0.009)]) fails :too_small("M")
  expect decorate(line(140), blocks(), marks: [crest(bad * 1e200, 0)]) fails :bad_mark

  drawn = Tile { name: "M", width: 20, outlines: [line(bad)] }
  expect decorate(line(140), blocks(), marks: [Mark.medallion(0, 0, drawn)]) fails :bad_artwork("M")
}
