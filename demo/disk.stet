// A made-up disk, with folders, albums inside those, and files inside the albums.

import random
import regions { Range }

pub const disk_size = 512_000_000_000

table Folder | hue: Int | typical_megabytes: Int | albums: Str {
  system     | 215      | 40                     | "drivers fonts updates"
  photos     | 35       | 130                    | "2024 2025 2026 scans"
  video      | 350      | 700                    | "films family drone"
  music      | 150      | 60                     | "jazz opera live"
  code       | 275      | 25                     | "builds cache"
}

pub type Kind = folder | album | file

// The package only needs the range. The rest is for drawing, and is found by the range's index.
pub data Entry { range: Range, kind: Kind, path: Text, hue: Int }

pub fn sample_disk() -> List<Entry> {
  var entries = List<Entry>(), rng = random.new(7), used = 0
  for folder in Folder.all {
    parent = entries.size
    entries.push(Entry {
      range: Range { start: used, end: used },
      kind: :folder,
      path: folder.name,
      hue: folder.hue,
    })

    for album in folder.albums.words() {
      used = add_album(edit entries, edit rng, parent, album, folder.typical_megabytes)
      entries[parent].range.end = used
    }
  }

  entries
}

// Adds an album and its files after what the folder has so far, and returns where they end.
fn add_album(
  edit entries: List<Entry>,
  edit rng: random.Rng,
  folder: Int,
  name: Str,
  typical_megabytes: Int,
) -> Int {
  (path, hue) = ("{entries[folder].path}/{name}", entries[folder].hue)
  album = entries.size
  var used = entries[folder].range.end
  entries.push(Entry {
    range: Range { start: used, end: used, parent: folder },
    kind: :album,
    path,
    hue,
  })

  goal = used + 12_000_000_000 + rng.below(28_000_000_000)
  while used < goal {
    size = 1 + rng.below((typical_megabytes * 1_000_000) << rng.below(6))
    range = Range { start: used, end: used + size, parent: album }
    entries.push(Entry { range, kind: :file, path: "{path}/file {entries.size - album}", hue })
    used += size
  }

  entries[album].range.end = used
  used
}
