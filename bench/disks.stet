// Made-up disks of three shapes, for bench/ and the large tests in test/.

import random
import regions { Range }

// A thousand folders of a thousand files, whose sizes vary about a thousandfold.
pub fn flat_disk() -> List<Range> {
  var ranges = List<Range>(), rng = random.new(1), used = 0
  for _ in 0..1000 {
    folder = ranges.size
    ranges.push(Range { start: used, end: used })
    for _ in 0..1000 {
      size = rng.below(1 << (32 + rng.below(10)))
      ranges.push(Range { start: used, end: used + size, parent: folder })
      used += size
    }

    ranges[folder].end = used
  }

  ranges
}

// One folder with `count` ranges in all, in which no folder has more than `fan_out` children.
pub fn tree_disk(count: Int, fan_out: Int) -> List<Range> {
  var ranges = List<Range>(), rng = random.new(1)
  add_folder(edit ranges, edit rng, none, count, fan_out)
  ranges
}

// A folder with `count` ranges in all, counting itself. It shares those out among up to `fan_out`
// children, and a range that has none is a file.
// allow(may-not-terminate): a child's count is at most half of its parent's, or is 1.
fn add_folder(
  edit ranges: List<Range>,
  edit rng: random.Rng,
  parent: Int?,
  count: Int,
  fan_out: Int,
) {
  start = ranges.last()?.end else 0
  folder = ranges.size
  ranges.push(Range { start, end: start, parent })
  if count == 1 {
    ranges[folder].end += 1 + rng.below(1 << (30 + rng.below(4)))
    return
  }

  children = min(fan_out, count - 1)
  for child in 0..children {
    add_folder(edit ranges, edit rng, folder, (count - 1 + child) / children, fan_out)
  }

  ranges[folder].end = ranges[ranges.size - 1].end
}

// Chains of nested folders, and then the files that they share out, which each have one position.
pub fn chained_disk(files: Int, chains: Int, depth: Int, own_files: Int = 0) -> List<Range> {
  length = files / chains
  folder_chains(files, chains, depth, own_files) + List.filled_by(files, i => {
    from_end = min(i % length, length - 1 - i % length)
    level = if own_files == 0 { depth - 1 } else { min(depth - 1, from_end / own_files) }
    Range { start: i, end: i + 1, parent: i / length * depth + level }
  })
}

// The folders of such a disk. Each leaves `own_files` at each end to the one around it, so unless
// that's 0, their regions differ.
pub fn folder_chains(files: Int, chains: Int, depth: Int, own_files: Int = 0) -> List<Range> {
  length = files / chains
  List.filled_by(chains * depth, i => Range {
    start: i / depth * length + i % depth * own_files,
    end: (i / depth + 1) * length - i % depth * own_files,
    parent: if i % depth > 0 { i - 1 } else { none },
  })
}
