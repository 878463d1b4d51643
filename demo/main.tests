import system { FakeLog, FakeStdout }

test "the demo draws around the subtitle, and drops only the least important comments" {
  var stdout = FakeStdout.new()
  with Console = edit stdout, Log = FakeLog.new() { main() }

  lines = stdout.out.utf8_lossy().lines().map(line => copy line)
  expect lines[7] == "|                       is that a heron or a crane?    wow   |"
  expect lines[9] == "|                [ And the heron takes off. ]                |"
  expect lines.filter(line => line.starts_with("dropped"))
    == ["dropped: lol", "dropped: buy cheap followers"]
}
