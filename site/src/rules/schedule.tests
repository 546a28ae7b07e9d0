import ./helpers { downlink, schedule_of }

test "clips may touch, but not overlap" {
  var schedule = schedule_of([downlink(1, 100, 200)])
  expect not schedule.put(downlink(2, 50, 101))
  expect schedule.put(downlink(2, 50, 100))
  expect schedule.clips.map(clip => clip.id) == [2, 1]
  expect schedule.unused_id() == 3
}

test "a clip that's put again is moved, and not copied" {
  var schedule = schedule_of([downlink(1, 0, 100), downlink(2, 100, 200)])
  expect schedule.put(downlink(1, 300, 400))
  expect schedule.clips == [downlink(2, 100, 200), downlink(1, 300, 400)]
}

test "overlapping clips can't come in from a file" {
  text = json.encode(schedule_of([downlink(1, 0, 100), downlink(2, 150, 200)]))
  expect json.try_decode<Schedule>(text) is not none
  expect json.try_decode<Schedule>(text.replace("150", each("99", "200"))) is none
}
