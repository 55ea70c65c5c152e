// Counts the steps that a song takes, and refuses the one that's too many.
import ./problem { Problem }

pub const most_steps = 2_000_000

// It isn't a Problem, so that claims can tell it from a song that can't be played at all.
pub data TooLong { offset: Size, limit: Size }

pub fn TooLong.problem(self) -> Problem {
  message = "the song is too long: it takes more than {@limit.with_commas()} steps"
  Problem { offset: @offset, message }
}

pub type Budget { pub readonly limit: Size, pub readonly spent: Size = 0 }
  claim @spent <= @limit
  claim every method { @limit == old @limit }

pub fn Budget.new(limit: Size) -> Budget { Budget { limit } }

pub fn Budget.left(self) -> Size { @limit - @spent }

// Takes some steps for what's written at this offset, or none if they don't all fit.
pub fn Budget.spend(edit self, steps: Size, offset: Size) {
  claim fails == (old @spent + steps > @limit)
  claim @spent == old @spent + (if succeeds { steps } else { 0 })

  if steps > @left() { fail TooLong { offset, limit: @limit } }
  @spent += steps
}
