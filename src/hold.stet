// Sets the end of each loop aside, so that the finished drawing stays on show.

// The hold is the last `time` of a loop.
pub data Hold { time: Duration, loop_time: Duration }
  where loop_time > 0s and 0s <= time <= loop_time / 2

pub const no_hold = Hold { time: 0s, loop_time: 1s }

// Two steps of a loop that has this many are less than a fiftieth of it.
pub const fewest_steps = 128

// Returns how many of a loop's steps to leave for the hold. There's one to spare, so that a time
// that's rounded in the SVG or in a browser still falls before the hold.
pub fn Hold.steps(self, total: Int) -> Int {
  require total >= fewest_steps

  covered = total.mul_div(@time.micros(), @loop_time.micros(), :ceiling)
  (covered else panic("a hold is shorter than its loop")) + 1
}
