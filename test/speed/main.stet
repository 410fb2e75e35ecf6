// Places captions on crowded maps, and fails if any takes more than a few seconds.

import regions { Answer, Extent, Layout, Range, Request, Span }
import ./timer { Timer }

fn screen(size: Int, ranges: [Range]) -> Layout {
  Layout.new(3840, 2160, Span { start: 0, end: size }, ranges)
}

fn check(is_right: Bool) {
  if not is_right { panic("an answer is wrong") }
}

fn is_at(answer: Answer, x: Int, y: Int, size: Int = 0) -> Bool {
  answer is :placed(caption) and (caption.rect.x, caption.rect.y, caption.size) == (x, y, size)
}

fn are_placed(answers: [Answer]) -> Bool { answers.all(answer => answer is :placed(_)) }

// A backup of 100,000 ranges, whose folders all enclose all of its files. Its requests have parents
// first, and each folder wants the largest letters that fit, in one of three wordings.
fn backup(folders: Int) -> (Layout, List<Request>) {
  files = 100_000 - folders
  ranges = List.filled_by(folders, i => Range {
    start: 0,
    end: files,
    parent: if i > 0 { i - 1 } else { none },
  }) + List.filled_by(files, i => Range { start: i, end: i + 1, parent: folders - 1 })

  names = List.filled_by(25, i => 32 - i).flat_map(f => [
    Extent { width: 6 * f, height: f },
    Extent { width: 3 * f, height: 2 * f },
    Extent { width: 2 * f, height: f },
  ])

  requests = List.filled_by(ranges.size, range => Request {
    range,
    sizes: if range < folders { names } else { [Extent { width: 4, height: 2 }] },
  })

  (screen(files, ranges), requests)
}

fn parents_first(edit timer: Timer) {
  (map, requests) = backup(10)
  answers = timer.place("10 folders, parents first", map, requests, 1) else return
  check(is_at(answers[0], 1824, 1064) and is_at(answers[1], 1824, 1031))
  check(is_at(answers[2], 1824, 1097))
  check(answers.count(answer => answer is :crowded_out) == 740)
  check(answers.count(answer => answer is :placed(_)) == 100_000 - 740)
}

// Returns the answers in the order of the ranges.
fn place_children_first(edit timer: Timer, folders: Int) -> List<Answer>? {
  (map, requests) = backup(folders)
  (try timer.place("{folders} folders, children first", map, requests.reversed(), 1)).reversed()
}

fn children_first(edit timer: Timer) {
  if place_children_first(edit timer, 10) is some(answers) {
    check(are_placed(answers))
    check(answers[..10].all(answer => answer is :placed(caption) and caption.size == 68))
    check(is_at(answers[9], 1909, 1028, size: 68) and is_at(answers[0], 2871, 1259, size: 68))
  }

  if place_children_first(edit timer, 20) is some(answers) {
    check(are_placed(answers) and is_at(answers[0], 531, 818, size: 68))
  }
}

fn main() -> u8 {
  (map, requests) = backup(10)
  var timer = Timer.new(map, requests, 1)
  parents_first(edit timer)
  children_first(edit timer)
  if timer.late_count == 0 { 0 } else { 1 }
}
