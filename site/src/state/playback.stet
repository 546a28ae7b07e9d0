import ./planner

pub table Speed | times: Int {
  slow          | 10
  medium        | 100
  fast          | 500
}

// The page opens in the middle of the sample's first clip, where there's something to see.
var playhead = 1000.0
pub var is_playing = false
pub var speed = Speed.medium

// Only whole seconds are shown, so every attitude on the screen is one that was checked.
pub live second = @playhead.floor().to_int_clamped(0, planner.flight.seconds())

pub fn seek(second: Int) { @playhead = F64(second.clamp(0, planner.seconds)) }
pub fn set_speed(speed: Speed) { @speed = speed }

pub fn toggle() {
  if not @is_playing and @second >= planner.seconds { seek(0) }
  @is_playing = not @is_playing
}

task play {
  run while @is_playing

  var last_frame = await Window.next_frame()
  while @second < planner.seconds {
    now = await Window.next_frame()

    // A hidden tab gets no frames, and shouldn't leap ahead when it's shown again.
    @playhead += min(now - last_frame, 250.0) / 1000.0 * F64(@speed.times)
    last_frame = now
  }

  @is_playing = false
}
