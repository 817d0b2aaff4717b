// Comparisons that can't be trusted. It isn't a .tests file, since test/threads.stet uses it too.

pub data GaveUp {}

// The answers are the bits of a number, from the lowest up. Its highest one marks where they fail.
pub data Answers { bits: Int }

pub fn Answers.next(edit self) -> Bool fails GaveUp {
  if @bits == 1 { fail GaveUp {} }
  answer = @bits & 1 == 1
  @bits >>= 1
  answer
}

// A number that seems random, but depends only on where two records began. So a pure comparison can
// use it to decide when to misbehave.
pub fn draw_for(place: Int, other: Int) -> Int { place * 7919 + other * 104_729 }

// Lies about one pair of records in `lie_odds`, and fails on one in `failure_odds`.
pub data Judge { lie_odds: Int, failure_odds: Int }

pub fn Judge.answer(self, truth: Bool, place: Int, other: Int) -> Bool fails GaveUp {
  draw = draw_for(place, other) + 1
  if draw % @failure_odds == 0 { fail GaveUp {} }
  truth != (draw % @lie_odds == 0)
}
