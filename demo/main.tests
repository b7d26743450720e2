import system { FakeEnv, FakeLog, FakeStdout }

fn output_of(arguments: List<Text>) -> Text {
  var stdout = FakeStdout.new()
  code = with Console = edit stdout, Log = FakeLog.new(), Env = FakeEnv { arguments } { main() }
  expect code == 0
  stdout.out.utf8_lossy()
}

test "it lists each target's windows, and draws the first target's nights" {
  lines = output_of(["--targets", "2"]).lines().map(line => copy line)
  expect lines.has("usable    1,706   4,912")
  expect lines.has("2 of 2 targets can be observed.")
  expect lines.has("     1  16.9h    2°    533      121  May 10, 21:58 to 05:01")
  expect lines.has("19:00                            ░·····░░░····░░░·████░░█████░░░█")
}

test "no night is twelve hours long, so there's nothing to draw" {
  output = output_of(["--targets", "2", "--minutes", "720"])
  expect output.contains("0 of 2 targets can be observed.")
  expect output.ends_with("     2  13.8h  -13°      0        0  -\n")
}
