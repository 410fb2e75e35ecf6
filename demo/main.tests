import system { FakeEnv, FakeLog, FakeStdout }

fn run(arguments: List<Text>) -> (u8, Text) {
  var stdout = FakeStdout.new()
  env = FakeEnv { arguments }
  code = with Console = edit stdout, Log = FakeLog.new(), Env = env { main() }
  (code, stdout.out.utf8_lossy())
}

test "the picture has every file, and a caption for each album" {
  (code, svg) = run([])
  expect code == 0 and svg.contains(`viewBox="-1 -1 153 92"`)
  expect svg.count("<title>") == sample_disk().count(entry => entry.kind == :file)
  expect svg.count("<text ") == 15 and svg.contains(">photos/2026</text>")
}

test "the grid's size can be chosen" {
  (code, svg) = run(["9", "4"])
  expect code == 0 and svg.contains(`viewBox="-1 -1 11 6"`)
  expect run(["9"]) == (2, "") and run(["9", "tall"]) == (2, "")
  expect run(["9", "0"]) == (1, "")
}
