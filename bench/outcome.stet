// Checks a map's answers, and names the map and the request if one is wrong.

import regions { Answer }

pub data Outcome { title: Text, answers: List<Answer> }

// This is a failure, since an optimized build leaves the values out of a panic's message.
pub data WrongAnswer { map: Text, what: Text }

WrongAnswer is Shown {
  fn text(self) -> Text { "{@map}: {@what}" }
}

// `size` is the index of the request's size that the caption should have.
pub fn Outcome.check_at(self, request: Int, x: Int, y: Int, size: Int = 0) {
  if @answers[request] is :placed(caption)
      and (caption.rect.x, caption.rect.y, caption.size) == (x, y, size) {
    return
  }

  fail WrongAnswer {
    map: @title,
    what: "request {request} got {@answers[request]}, and not size {size} at {x},{y}",
  }
}

// Checks the first `count` answers. `is_right` is given each one's index too.
pub fn Outcome.check_first(self, count: Int, wanted: Str, is_right: fn(Int, Answer) -> Bool) {
  for request in 0..count {
    if not is_right(request, @answers[request]) {
      fail WrongAnswer {
        map: @title,
        what: "request {request} got {@answers[request]}, and not {wanted}",
      }
    }
  }
}

pub fn Outcome.check_counts(self, placed: Int, crowded_out: Int = 0) {
  got_placed = @answers.count(answer => answer is :placed(_))
  got_crowded_out = @answers.count(answer => answer is :crowded_out)
  if (got_placed, got_crowded_out, @answers.size) != (placed, crowded_out, placed + crowded_out) {
    fail WrongAnswer {
      map: @title,
      what: "of {@answers.size} requests, {got_placed} were placed and {got_crowded_out} crowded out, and not {placed} and {crowded_out}",
    }
  }
}
