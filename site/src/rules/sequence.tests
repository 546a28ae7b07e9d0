import ./clip { Clip, Detour }
import ./helpers {
  Sketch, gentle, gentle_sample, plain, plan_of, review_of, rolled, sample_with, sketched,
}
import ./mission { Mission }
import ./plan { Plan }
import ./reference { Axes, closest_on_path, is_earth_ever_behind_moon, is_sun_behind_moon }
import ./sample

fn detoured() -> Flight {
  late = Clip { ..rolled(2, 300, 2200, 160), detour: Detour { sun_angle: 180, bearing: 0 } }
  Flight(plan_of([rolled(1, 0, 100, 0), late]))
}

test "the sequence has each step and leg, with its findings" {
  rows = csv.rows(steps_csv(detoured()), ',')
  expect rows.map(row => row[..6].join(",")) == [
    "start_s,end_s,action,closest_to_sun_deg,contact_s,findings",
    "0,100,Downlink to Earth,90.0,100,",
    "100,190,Turn to detour,90.0,0,",
    "190,300,Turn to Earth,70.0,0,",
    "300,2200,Downlink to Earth,70.0,1839,Earth behind the Moon for 61 s",
    "2200,7067,Hold,70.0,0,",
  ]

  // The first leg is a quarter turn about x.
  expect rows[2][6..14].filter_map(cell => cell.to_float())
    == [1.0, 0.0, 0.0, 0.0, 0.707106781, 0.707106781, 0.0, 0.0]
}

test "the attitudes have every second, and never jump" {
  rows = csv.rows(attitudes_csv(detoured()), ',')
  expect rows.size == 1 + 7068 and rows[146][..4] == ["145", "135.000", "false", "false"]
  expect rows.count(row => row[3] == "true") == 100 + 1839
  quaternions = rows[1..].map(row => row[4..8].filter_map(cell => cell.to_float()))
  for second in 1..quaternions.size {
    for part in 0..4 {
      expect (quaternions[second][part] - quaternions[second - 1][part]).abs() < 0.00873
    }
  }
}

fn attitude_rows(plan: Plan) -> List<List<Text>> { csv.rows(attitudes_csv(Flight(plan)), ',')[1..] }

fn number(cell: Str) -> F64 { cell.to_float() else panic("that cell isn't a number") }

fn read_attitude(cells: [Text]) -> Attitude {
  [w, x, y, z] = cells.map(number) else panic("a quaternion has four parts")
  expect (w * w + x * x + y * y + z * z).is_near(1.0, 1e-8)
  Attitude { w, x, y, z }
}

// Nine decimals can move a quaternion by up to this many degrees.
const file_rounding = 2e-7

// How many seconds of a fault a cell lists, where `words` comes just before the number.
fn listed(findings: Str, words: Str) -> Int {
  findings.split(';').list().filter_map(it => it.trim().strip_prefix(words)).sum(rest => {
    rest.trim().cut(' ').0.to_int() else panic("a finding gives its seconds")
  })
}

// The seconds that were checked are on the arc that a tool gets by blending the two ends, with
// their signs as they're written.
fn expect_on_arc(seconds: [List<Text>]) {
  arc = seconds.map(row => read_attitude(row[4..8]))
  (from, to) = (arc[0], arc[arc.size - 1])
  for between in arc {
    expect (arc_length(from, between) + arc_length(between, to) - arc_length(from, to)).abs() < 1e-7
  }
}

fn arc_length(a: Attitude, b: Attitude) -> F64 {
  chord = (a.w - b.w).hypot(a.x - b.x).hypot((a.y - b.y).hypot(a.z - b.z))
  2.0 * (chord / 2.0).asin()
}

// Judges the sequence by the file of every second.
fn expect_true_steps(plan: Plan) {
  (rows, seconds) = (csv.rows(steps_csv(Flight(plan)), ',')[1..], attitude_rows(plan))
  var reached = 0
  for row in rows {
    (start, end) = (reached, row[1].to_int() else panic("a row has an end"))
    expect row[0] == "{start}" and start < end
    closest = closest_on_path(seconds[start..=end].map(it => read_attitude(it[4..8])), plan.mission)
    expect closest - 0.1 - file_rounding <= number(row[3]) <= closest + file_rounding
    expect row[4] == "{seconds[start..end].count(it => it[3] == "true")}"
    expect listed(row[5], "Sun in the camera for")
      == seconds[start..end].count(it => it[2] == "true")
    expect row[6..10] == seconds[start][4..8] and row[10..14] == seconds[end][4..8]
    [taken, lost, sent, aboard] = row[14..].map(number) else panic("a row has four amounts")
    expect number(seconds[start][8]) + taken - lost - sent == aboard and row[17] == seconds[end][8]
    if row[2].starts_with("Turn") { expect_on_arc(seconds[start..=end]) }
    reached = end
  }

  expect reached == plan.seconds()
  expect rows.sum(row => listed(row[5], "Gap too short by"))
    == Flight(plan).turns.sum(turn => turn.missing)
}

// Judges the file of every second by its own quaternions, as someone who's sent it would.
fn expect_true_attitudes(plan: Plan) {
  (mission, rows, last) = (plan.mission, attitude_rows(plan), plan.seconds())
  expect rows.size == last + 1
  path = rows.map(row => read_attitude(row[4..8]))
  axes = path.map(attitude => Axes(attitude))
  edge = F64(mission.keep_out) - file_rounding
  limit = F64(mission.turn_rate.units) / 100.0 + 1e-6
  aimed = aimed_at_earth(plan)
  for second, row in rows {
    next = min(second + 1, last)
    expect row[0] == "{second}"
    expect (number(row[1]) - axes[second].degrees_from_sun(mission)).abs() <= 0.0005 + file_rounding
    is_shielded = mission.trusts_shadow
      and is_sun_behind_moon(mission, second)
      and is_sun_behind_moon(mission, next)
    is_inside = axes[second].degrees_from_sun(mission) < edge
      or closest_on_path(path[second..=next], mission, ceiling: edge) < edge
    expect row[2] == "{is_inside and not is_shielded}"
    expect axes[second].degrees_to(axes[next]) <= limit + 2.0 * file_rounding

    is_hidden = is_earth_ever_behind_moon(mission, second)
    expect row[3] == "{aimed.any(it => it.start <= second < it.end) and not is_hidden}"
    if row[3] == "true" {
      expect axes[second].degrees_from_earth(mission) <= 1e-6 + file_rounding
      expect axes[next].degrees_from_earth(mission) <= 1e-6 + file_rounding
    }
  }
}

// The plan's downlinks, less the missing seconds that the timeline shows.
fn aimed_at_earth(plan: Plan) -> List<Span> {
  turns = Flight(plan).turns
  plan.schedule.clips.filter(clip => clip.target is :earth).map(clip => {
    missing = turns.first_where(turn => turn.clip == clip)?.missing else 0
    Span { start: clip.start + missing, end: clip.end }
  })
}

test "every second's row agrees with a second opinion" (mission: Mission, sketches: List<Sketch>) {
  set_time_limit(120s)
  expect_true_attitudes(sketched(mission, sketches))
}

test "the contact column stops before Earth sets, and starts again after it has risen" {
  // Earth is hidden from 2139.7 s to 4927.8 s, and the turn takes until 220 s.
  plan = plan_of([rolled(1, 50, 100, 0), rolled(2, 150, 7067, -120)])
  rows = attitude_rows(plan)
  changes = List.filled_by(7067, i => i + 1).filter(i => rows[i][3] != rows[i - 1][3])
  expect rows[0][3] == "false" and changes == [50, 100, 220, 2139, 4928, 7067]
  expect_true_attitudes(plan)
}

test "the contact column leaves out Earth's briefest dips behind the Moon, on every lap" {
  set_time_limit(120s)

  // Generated orbits almost never graze like these, which hide Earth for under a second each lap.
  (altitude, inclination, node_longitude, earth_latitude) = each(
    (166, 24, 5, -89),
    (226, 16, 31, -74),
    (166, 1, 5, -66),
    (292, 70, 65, 43),
    (163, 20, 50, 54),
  )
  mission = Mission { ..plain, altitude, inclination, node_longitude, earth_latitude, orbits: 2 }
  expect_true_attitudes(plan_of([rolled(1, 0, 14_000, 0)], mission))
}

test "the last row is flagged if the flight ends with the Sun in the camera" {
  expect attitude_rows(plan_of([rolled(1, 0, 100, 90)]))[7067][..3] == ["7067", "0.000", "true"]
}

test "the last row goes by its own instant, if the camera enters or leaves the Sun just then" {
  // Each turn is given up at 7067 s, one degree from the edge of the keep-out.
  entering = plan_of([rolled(1, 0, 7006, 0), rolled(2, 7010, 7067, 170)])
  expect attitude_rows(entering)[7065..].map(row => row[1..3].join(" "))
    == ["31.000 false", "30.000 true", "29.000 true"]
  leaving = plan_of([rolled(1, 0, 6947, 0), rolled(2, 7010, 7067, 170)])
  expect attitude_rows(leaving)[7065..].map(row => row[1..3].join(" "))
    == ["28.000 true", "29.000 true", "30.000 false"]
}

test "a trusted shadow clears the rows that are in it, and no others" {
  mission = Mission { ..plain, inclination: 0, trusts_shadow: each(false, true) }
  expect_true_attitudes(plan_of([rolled(1, 0, 100, 90)], mission))
}

test "each row of the sequence agrees with its seconds" (mission: Mission, sketches: List<Sketch>) {
  set_time_limit(120s)
  expect_true_steps(sketched(mission, sketches))
}

// The first three rows after a downlink that ends at 100 s with the camera to the north.
fn legs_to(clip: Clip) -> List<Text> {
  plan = plan_of([rolled(1, 0, 100, 0), clip])
  expect_true_steps(plan)
  csv.rows(steps_csv(Flight(plan)), ',')[2..5].map(row => row[..6].join(","))
}

test "each leg of a detour lists its own seconds of Sun" {
  detour = Detour { sun_angle: 0, bearing: 0 }
  expect legs_to(Clip { ..rolled(2, 500, 600, 170), detour }) == [
    "100,190,Turn to detour,0.0,0,Sun in the camera for 30 s",
    "190,270,Turn to Earth,0.0,0,Sun in the camera for 30 s",
    "270,500,Hold,80.0,0,",
  ]
}

test "a leg that stays clear lists no Sun, and a short gap is listed once, where the gap ends" {
  detour = Detour { sun_angle: 45, bearing: 0 }
  expect legs_to(Clip { ..rolled(2, 120, 600, 170), detour }) == [
    "100,145,Turn to detour,45.0,0,Gap too short by 150 s",
    "145,270,Turn to Earth,0.0,0,Sun in the camera for 60 s",
    "270,600,Downlink to Earth,80.0,330,",
  ]
  expect legs_to(Clip { ..rolled(2, 200, 600, 170), detour })[..2] == [
    "100,145,Turn to detour,45.0,0,",
    "145,270,Turn to Earth,0.0,0,Sun in the camera for 60 s; Gap too short by 70 s",
  ]
}

test "a half turn's quaternions say which way round was checked" {
  // One way passes through the Sun, and the other keeps 90° from it.
  (roll, closest, end_qx) = each((180, "0.0", -1.0), (-180, "90.0", 1.0))
  plan = plan_of([rolled(1, 0, 100, 0), rolled(2, 500, 600, roll)])
  row = csv.rows(steps_csv(Flight(plan)), ',')[2]
  expect row[3] == closest
  expect row[6..14].map(number) == [1.0, 0.0, 0.0, 0.0, 0.0, end_qx, 0.0, 0.0]
  expect_true_steps(plan)
}

test "the sequence ends with each row's amounts, and what's aboard at its end" {
  plan = sample_with(Mission { recorder: 15_005 })
  rows = csv.rows(steps_csv(Flight(plan)), ',')
  expect rows
      .filter(row => row[14..17] != ["0", "0", "0"])
      .map(row => "{row[2]}: {row[14..].join(" ")}")
    == [
      "action: taken_mbit lost_mbit sent_mbit aboard_mbit",
      "Image Plato: 14000 0 0 14000",
      "Downlink to Earth: 0 0 14000 0",
      "Image Tycho: 10000 0 0 10000",
      "Image Copernicus: 12000 6995 0 15005",
      "Downlink to Earth: 0 0 15005 0",
      "Image Clavius: 13000 0 0 13000",
    ]
  expect_true_steps(plan)
}

test "the file of every second ends with what's aboard at each row's instant" {
  rows = csv.rows(attitudes_csv(Flight(sample.plan())), ',')
  expect rows[0][7..] == ["qz", "aboard_mbit"]
  expect [0, 2000, 2774, 2775, 3474, 10_500, 18_993].map(second => rows[1 + second][8])
    == ["0", "14000", "14000", "13980", "0", "22000", "13000"]
}

// The rows that start between two seconds.
fn rows_between(plan: Plan, start: Int, end: Int) -> List<Text> {
  expect_true_steps(plan)
  entries(Flight(plan))
    .filter(entry => start <= entry.start < end)
    .map(entry => "{entry.start} {entry.end} {entry.action}")
}

test "a gentle turn is one row with no hold, and the file of every second follows it" {
  set_time_limit(120s)
  expect rows_between(gentle_sample(3), 3900, 7600) == ["3900 7600 Turn to Tycho"]
  expect attitude_rows(sample.plan())[5750][1] == "56.739"
  expect attitude_rows(gentle_sample(3))[5750][1] == "108.758"
  expect rows_between(gentle_sample(4), 8600, 9300) == ["8600 9300 Turn to Copernicus"]
  expect attitude_rows(gentle_sample(4))[8950][1] == "97.375"
}

test "a gentle turn through the Sun is in it for longer" {
  set_time_limit(120s)
  expect rows_between(gentle_sample(6), 12_900, 17_000) == ["12900 17000 Turn to Clavius"]
  expect review_of(gentle_sample(6)).glare == [Span { start: 14_103, end: 14_103 + 2178 }]
  expect_true_attitudes(gentle_sample(6))
}

test "a gentle detour's two rows share the gap by their angles" {
  set_time_limit(120s)
  plan = gentle_sample(6, detour: Detour { sun_angle: 60, bearing: 90 })
  expect rows_between(plan, 12_900, 17_000)
    == ["12900 14659 Turn to detour", "14659 17000 Turn to Clavius"]
  flight = Flight(plan)
  expect [(12_900, 14_659), (14_659, 17_000)].map(((from, to)) => {
    Axes(flight.attitude(from)).degrees_to(Axes(flight.attitude(to))).to_fixed(1)
  }) == ["64.0", "85.2"]

  expect Review(flight).glare.is_empty()
}

test "a gentle roll between downlinks isn't contact, and with no rotation it's a hold" {
  (roll, action) = each((-30, "Turn to Earth"), (-90, "Hold"))
  plan = plan_of([rolled(1, 1000, 1200, -90), gentle(rolled(2, 2200, 2400, roll))], Mission {})
  expect rows_between(plan, 1200, 2200) == ["1200 2200 {action}"]
  expect spans.total(review_of(plan).contacts) == 400
}
