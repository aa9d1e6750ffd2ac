// One demo's held visitors, who take turns so that they don't overrun its listen queue.

const turn_time = 10ms

pub type Crowd {
  pub readonly numbers: List<Int> = [],  // those of the visitors' tickets
  pub readonly next_turn: MonotonicTime = MonotonicTime.distant_past(),
}
  // They stand in the order that they called.
  claim every i in 0..@numbers.size {
    every j in i + 1..@numbers.size { @numbers[i] < @numbers[j] }
  }

pub fn Crowd.new() -> Crowd { Crowd {} }

pub fn Crowd.join(edit self, number: Int) {
  proved require every other in @numbers { other < number }

  @numbers.push(number)
}

// Leaving uses up no turn.
pub fn Crowd.leave(edit self, number: Int) { @numbers.retain(other => other != number) }

// The next turn counts from now, so that a late one is never made up for with a burst.
pub fn Crowd.take_turn(edit self, number: Int, now: MonotonicTime) {
  @leave(number)
  @next_turn = now + turn_time
}
