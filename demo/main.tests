import system { FakeLog, FakeStdout }

test "every sample fits, apart from the leg that shows the fallback" {
  var reports = List<Text>()
  for sample in samples() {
    border = decorate(sample.path, sample.pattern, Options { is_symmetric: sample.is_symmetric })
    for report in border.reports {
      reports.push("{sample.title} {report.stretch} {report.problem.name}")
    }
  }

  expect reports == ["front 1 wrong_length"]
}

test "the sampler is one SVG picture" {
  var stdout = FakeStdout.new()
  code = with Console = edit stdout, Log = FakeLog.new() { main() }
  expect code == 0
  expect stdout.out.starts_with("<svg ") and stdout.out.ends_with("/>\n</svg>\n")
}
