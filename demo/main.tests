import system { FakeEnv, FakeLog, FakeStdout }

fn output(arguments: List<Text>) -> Text {
  var stdout = FakeStdout.new()
  code = with Console = edit stdout, Log = FakeLog.new(), Env = FakeEnv { arguments } { main() }
  expect code == 0
  stdout.out.utf8_lossy()
}

// The blank is 11,700, and each hole takes 5 times the 49.94 of a 32-sided polygon.
test "the bracket is measured" {
  expect output([]).lines() == [
    "volume: 11200.6",
    "plate area: 5230.2",
    "rib area: 309.9",
    "bore area: 250.9",
    "the middle of a hole is outside",
  ]
}

test "the OBJ file has a face for each side of each drill" {
  expect output(["--obj"]).lines().count(line => line == "g bore") == 64
}
