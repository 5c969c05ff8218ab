import system { FakeLog, FakeStdout }

test "every sample fits, apart from the leg that shows the fallback" {
  var reports = List<Text>()
  for sample in samples() {
    for report in sample.border().reports {
      reports.push("{sample.title} {report.stretch} {report.problem.name}")
    }
  }

  expect reports == ["front 1 wrong_length"]
}

test "the rounded certificate has its corner pieces, its crest and room for its title" {
  pieces = rounded_certificate().border().pieces
  expect pieces.count(piece => piece.role == :corner) == 4
  expect pieces.count(piece => piece.role == :medallion) == 1
  expect pieces.count(piece => piece.role == :cap) == 2

  points = pieces.flat_map(piece => piece.outlines.flat_map(outline => outline.points()))
  expect points.all(p => p.y > 900.0 or (p.x - 450.0).abs() > 129.999)
}

test "the sampler is one SVG picture" {
  var stdout = FakeStdout.new()
  code = with Console = edit stdout, Log = FakeLog.new() { main() }
  expect code == 0
  expect stdout.out.starts_with("<svg ") and stdout.out.ends_with("/>\n</svg>\n")
}
