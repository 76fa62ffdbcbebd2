// Sets the end of each loop aside, so that the finished drawing stays on show.

// The hold is the last `time` of a loop.
pub data Hold { time: Duration, loop_time: Duration }
  where loop_time > 0s and 0s <= time <= loop_time / 2

pub const no_hold = Hold { time: 0s, loop_time: 1s }

// The hold is no longer than this many of a loop's steps.
pub spec fn Hold.fits_in(self, steps: Int, total: Int) -> Bool {
  total * @time.micros() <= steps * @loop_time.micros()
}

// This many of a loop's steps outlast the hold by no more than a fiftieth of the loop.
pub spec fn Hold.nearly_fills(self, steps: Int, total: Int) -> Bool {
  (50 * steps - total) * @loop_time.micros() <= 50 * total * @time.micros()
}

// Two steps of a loop that has this many are less than a fiftieth of it.
pub const fewest_steps = 128

// Returns how many of a loop's steps to leave for the hold. There's one to spare, so that a time
// that's rounded in the SVG or in a browser still falls before the hold.
pub fn Hold.steps(self, total: Int) -> Int {
  require total >= fewest_steps

  claim @fits_in(result - 1, total) and @nearly_fills(result, total)

  covered = total.mul_div(@time.micros(), @loop_time.micros(), :ceiling)
  (covered else panic("a hold is shorter than its loop")) + 1
}
