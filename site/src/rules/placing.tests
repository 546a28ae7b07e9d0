import ./helpers { downlink, schedule_of }

const middle = downlink(2, 400, 600)

fn three() -> Schedule {
  schedule_of([downlink(1, 100, 300), middle, downlink(3, 700, 1000)])
}

fn after_drag(grip: Grip, seconds: Int) -> (Int, Int) {
  clip = dragged(three(), middle, grip, seconds, 2000)
  (clip.start, clip.end)
}

test "a dragged clip stops at its neighbor, then hops over it, and stops at the end" {
  expect after_drag(:whole, 50) == (450, 650)
  expect after_drag(:whole, 200) == (500, 700)
  expect after_drag(:whole, 400) == (1000, 1200)
  expect after_drag(:whole, 9000) == (1800, 2000)
}

test "an edge stops at a neighbor, and before the clip vanishes" {
  expect after_drag(:start, -500) == (300, 600)
  expect after_drag(:start, 500) == (540, 600)
  expect after_drag(:end, 500) == (400, 700)
  expect after_drag(:end, -500) == (400, 460)
}

test "any drag ends somewhere that the schedule accepts" (grip: Grip, seconds: i16) {
  clip = dragged(three(), middle, grip, seconds, 2000)
  expect three().has_room_for(clip) and clip.end <= 2000
}

test "a full timeline has no room" {
  expect nearest_room(three(), downlink(4, 0, 101), 0, 1000) is none
}

test "a delay keeps the clip's length only while there's room" {
  expect delayed(three(), middle, 50, 2000) == downlink(2, 450, 650)
  expect delayed(three(), middle, 250, 2000) == downlink(2, 650, 700)
  expect delayed(three(), middle, 300, 2000) is none
}
