// Places captions on crowded maps, and fails if any takes more than a few seconds.

import random
import regions { Answer, Caption, Extent, Layout, Range, Rect, Request, Span }
import ./disks { chained_disk, folder_chains }
import ./drawn { crowded_map, stacked_places }
import ./outcome { Outcome }
import ./timer { Timer, timed }

fn screen(size: Int, ranges: [Range]) -> Layout {
  Layout.new(3840, 2160, Span { start: 0, end: size }, ranges)
}

// A backup of 100,000 ranges, which is a chain of folders around some files. Its requests have
// parents first, and each folder wants the largest letters that fit, in one of three wordings.
fn backup(folders: Int, own_files: Int = 0) -> (Layout, List<Request>) {
  files = 100_000 - folders
  ranges = chained_disk(files, 1, folders, own_files)
  names = List.filled_by(25, i => 32 - i).flat_map(f => [
    Extent { width: 6 * f, height: f },
    Extent { width: 3 * f, height: 2 * f },
    Extent { width: 2 * f, height: f },
  ])

  requests = List.filled_by(ranges.size, range => Request {
    range,
    sizes: if range < folders { names } else { [Extent { width: 4, height: 2 }] },
  })

  (screen(files, ranges), requests)
}

fn parents_first(edit timer: Timer) {
  (map, requests) = backup(10)
  outcome = timer.place("10 folders, parents first", map, requests, 1) else return
  outcome.check_counts(placed: 100_000 - 740, crowded_out: 740)
  outcome.check_at(0, 1824, 1064)
  outcome.check_at(1, 1824, 1031)
  outcome.check_at(2, 1824, 1097)
}

// Returns the answers in the order of the ranges.
fn place_children_first(edit timer: Timer, folders: Int) -> Outcome? {
  (map, requests) = backup(folders)
  var outcome = try timer.place("{folders} folders, children first", map, requests.reversed(), 1)
  outcome.answers.reverse()
  outcome
}

fn children_first(edit timer: Timer) {
  if place_children_first(edit timer, 10) is some(outcome) {
    outcome.check_counts(placed: 100_000)
    outcome.check_first(10, "size 68", (_, answer) => answer is :placed(Caption { size: 68, .. }))
    outcome.check_at(0, 2871, 1259, size: 68)
    outcome.check_at(9, 1909, 1028, size: 68)
  }

  if place_children_first(edit timer, 20) is some(outcome) {
    outcome.check_counts(placed: 100_000)
    outcome.check_at(0, 531, 818, size: 68)
  }
}

// No two of these folders have the same region or label.
fn folders_with_files_of_their_own(edit timer: Timer) {
  (map, requests) = backup(100, own_files: 37)
  _ = timer.place("100 folders with files of their own", map, requests.reversed(), 1)
}

// Marks the events in one long recording.
fn place_marks(edit timer: Timer, title: Str, sizes: [Extent]) -> Outcome? {
  requests = sizes.map(size => Request { range: 0, sizes: [size] })
  timer.place(title, screen(1, [Range { start: 0, end: 1 }]), requests, 1)
}

fn many_marks(edit timer: Timer) {
  sizes = List.filled(30_000, Extent { width: 6, height: 2 })
  outcome = place_marks(edit timer, "30,000 marks", sizes) else return
  outcome.check_counts(placed: 30_000)
  outcome.check_at(0, 1917, 1079)
  outcome.check_at(1, 1917, 1076)
  outcome.check_at(2, 1917, 1082)
  outcome.check_at(9_999, 1784, 1301)
  outcome.check_at(29_999, 1574, 791)
}

fn marks_of_many_widths(edit timer: Timer) {
  sizes = List.filled_by(10_000, k => Extent { width: 6 + k % 20, height: 2 })
  outcome = place_marks(edit timer, "10,000 marks of 20 widths", sizes) else return
  outcome.check_counts(placed: 10_000)
  outcome.check_at(0, 1917, 1079)
  outcome.check_at(1, 1916, 1076)
  outcome.check_at(2, 1916, 1082)
  outcome.check_at(9_999, 1856, 1475)
}

fn more_marks_than_fit(edit timer: Timer) {
  sizes = List.filled(20_000, Extent { width: 60, height: 12 })
  outcome = place_marks(edit timer, "20,000 marks, of which half fit", sizes) else return
  outcome.check_counts(placed: 10_065, crowded_out: 9_935)
  outcome.check_first(10_065, "a place", (_, answer) => answer is :placed(_))
  outcome.check_at(0, 1890, 1074)
}

fn deep_chains(edit timer: Timer) {
  ranges = folder_chains(100, chains: 100, depth: 1000)
  requests =
    List.filled_by(ranges.size, range => Request { range, sizes: [Extent { width: 4, height: 2 }] })
  outcome = timer.place("100 chains of 1,000 folders", screen(100, ranges), requests, 1) else return
  outcome.check_counts(placed: 100_000)
  outcome.check_at(0, 118, 134)
  outcome.check_at(1, 118, 131)
  outcome.check_at(2, 118, 137)
  outcome.check_at(99_999, 3653, 158)
}

// Each request has its old place's size, and all of them should keep their places.
fn redraw(edit timer: Timer, title: Str, places: [Rect]) {
  side = (1 << 31) - 1
  map = Layout.new(side, side, Span { start: 0, end: 1 }, [Range { start: 0, end: 1 }])
  requests = places.map(place => Request {
    range: 0,
    sizes: [Extent { width: place.width, height: place.height }],
    old_place: place,
  })

  outcome = timer.place(title, map, requests, 0) else return
  outcome.check_counts(placed: places.size)
  outcome.check_first(places.size, "its old place", (i, answer) => {
    answer == Answer.placed(Caption { rect: places[i], size: 0 })
  })
}

fn long_rows(edit timer: Timer) {
  redraw(edit timer, "100,000 long rows in mixed order", List.filled_by(100_000, k => Rect {
    x: k * 2_654_435_761 % (1 << 30),
    y: k * 7919 % 100_000,
    width: 1 << 30,
    height: 1,
  }))
}

fn main() -> u8 {
  ((map, _), yardstick) = timed(() => backup(10))
  if map.regions.size != 100_000 { panic("a range of the backup has no region") }
  var timer = Timer.new(yardstick)
  Console.print("each map has {timer.limit}")

  parents_first(edit timer)
  children_first(edit timer)
  folders_with_files_of_their_own(edit timer)
  many_marks(edit timer)
  marks_of_many_widths(edit timer)
  more_marks_than_fit(edit timer)
  deep_chains(edit timer)
  long_rows(edit timer)

  var rng = random.new(1)
  for _ in 0..16 {
    case = crowded_map(edit rng)
    _ = timer.place(case.title, case.map, case.requests, case.gap)
  }

  for _ in 0..12 {
    (title, places) = stacked_places(edit rng)
    redraw(edit timer, title, places)
  }

  if timer.late_count == 0 { 0 } else { 1 }
}
