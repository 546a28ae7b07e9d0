import ./attitude { Attitude, degrees_between, rounding }

// The craft's attitude at each whole second from 0. All that's drawn, checked or exported is read
// from here, and only `steer` adds to it.
pub type Track { pub readonly limit: F64, pub readonly attitudes: List<Attitude> }
  claim @attitudes.size >= 1
  // From one second to the next, the craft never turns by more than a millionth of a degree over
  // `limit`.
  claim every second in 1..@attitudes.size {
    degrees_between(@attitudes[second - 1], @attitudes[second]) - @limit <= 1e-6
  }

// What has been flown is never changed, and nor is the limit.
pub spec fn Track.continues(self, earlier: Track) -> Bool {
  identical(@limit, earlier.limit)
    and @attitudes.size >= earlier.attitudes.size
    and every second, attitude in earlier.attitudes { identical(@attitudes[second], attitude) }
}

fn is_within_limit(from: Attitude, to: Attitude, limit: F64) -> Bool {
  from.degrees_to(to) - limit <= rounding
}

pub fn Track.new(first: Attitude, limit: F64) -> Track { Track { limit, attitudes: [first] } }
pub fn Track.seconds(self) -> Size { @attitudes.size - 1 }
pub fn Track.latest(self) -> Attitude { @attitudes[@seconds()] }

// Flies one more second, turning toward `goal` as far as the limit allows.
pub fn Track.steer(edit self, goal: Attitude) {
  claim @attitudes.size == old @attitudes.size + 1 and @continues(old self)

  next = @latest().toward(goal, @limit)

  // The prover can't follow sines, so each step is measured before it's kept.
  if not is_within_limit(@latest(), next, @limit) { panic("a step broke the craft's rate limit") }
  @attitudes.push(next)
}

pub fn Track.steer_until(edit self, second: Int, goal: Attitude) {
  claim @seconds() == max(old @seconds(), second) and @continues(old self)

  while @seconds() < second { @steer(goal) }
}

// Takes the same way to `goal`, at the steady rate that arrives at `second`.
pub fn Track.glide_until(edit self, second: Int, goal: Attitude) {
  claim @seconds() == max(old @seconds(), second) and @continues(old self)

  (start, from) = (@seconds(), @latest())
  degrees = from.degrees_to(goal)
  while @seconds() < second {
    @steer(from.toward(goal, degrees * F64(@seconds() + 1 - start) / F64(second - start)))
  }
}
