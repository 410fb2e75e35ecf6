import system { FakeEnv, FakeLog, FakeStdout }

fn run(arguments: List<Text>) -> (u8, Text) {
  var stdout = FakeStdout.new()
  env = FakeEnv { arguments }
  code = with Console = edit stdout, Log = FakeLog.new(), Env = env { main() }
  (code, stdout.out.utf8_lossy())
}

test "the picture has every file, and a caption for each folder and album" {
  (code, svg) = run([])
  expect code == 0 and svg.contains(`viewBox="-1 -1 153 92"`)
  expect svg.count("<title>") == sample_disk().count(entry => entry.kind == :file)
  expect svg.count(`class="folder"`) == 5 and svg.contains(">photos</text>")
  expect svg.count(`class="album"`) == 15 and svg.contains(">photos/2026</text>")
}

test "folders are named first, then albums, and then the files that have room" {
  (_, svg) = run([])
  kinds = svg.split_text(`class="`).map(part => part.cut('"').0)[1..]
  expect kinds.chunks_by(kind => kind).map(run => run[0]) == ["folder", "album", "file"]
  expect 0 < svg.count(`class="file"`) < svg.count("<title>")
}

test "a name that doesn't fit on one line takes two" {
  (_, svg) = run(["60", "40"])
  expect svg.contains(`>photos/</text><text x="2.5" y="13.5">2025</text>`)
}

test "the grid's size can be chosen" {
  (code, svg) = run(["9", "4"])
  expect code == 0 and svg.contains(`viewBox="-1 -1 11 6"`)
  expect run(["9"]) == (2, "") and run(["9", "tall"]) == (2, "")
  expect run(["9", "0"]) == (1, "")
}
