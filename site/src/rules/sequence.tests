import ./clip { Clip, Detour }
import ./helpers { plan_of, rolled }

fn detoured() -> Flight {
  late = Clip { ..rolled(2, 300, 2200, 160), detour: Detour { sun_angle: 180, bearing: 0 } }
  Flight(plan_of([rolled(1, 0, 100, 0), late]))
}

test "the sequence has each step and leg, with its findings" {
  rows = csv.rows(steps_csv(detoured(), Review(detoured())), ',')
  expect rows.map(row => row[..6].join(",")) == [
    "start_s,end_s,action,closest_to_sun_deg,contact_s,findings",
    "0,100,Downlink to Earth,90.0,100,",
    "100,190,Turn to detour,90.0,0,",
    "190,300,Turn to Earth,70.0,0,",
    "300,2200,Downlink to Earth,70.0,1839,Earth behind the Moon for 61 s",
    "2200,7067,Hold,70.0,0,",
  ]

  // The first leg is a quarter turn about x.
  expect rows[2][6..].filter_map(cell => cell.to_float())
    == [1.0, 0.0, 0.0, 0.0, 0.707106781, 0.707106781, 0.0, 0.0]
}

test "the attitudes have every second, and never jump" {
  rows = csv.rows(attitudes_csv(detoured(), Review(detoured())), ',')
  expect rows.size == 1 + 7068 and rows[146][..4] == ["145", "135.000", "false", "false"]
  expect rows.count(row => row[3] == "true") == 100 + 1839
  quaternions = rows[1..].map(row => row[4..].filter_map(cell => cell.to_float()))
  for second in 1..quaternions.size {
    for part in 0..4 {
      expect (quaternions[second][part] - quaternions[second - 1][part]).abs() < 0.00873
    }
  }
}
