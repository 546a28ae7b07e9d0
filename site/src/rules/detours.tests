import ./flight { Flight }
import ./helpers { Sketch, gentle_sample, plan_of, rolled, sketched }
import ./mission { Mission }
import ./sample
import ./sunlight

test "a detour clears a turn that went straight through the Sun, and takes a little longer" {
  (first, second) = (rolled(1, 0, 100, 30), rolled(2, 500, 600, 150))
  direct = Flight(plan_of([first, second]))
  detoured =
    Flight(plan_of([first, Clip { ..second, detour: suggest(direct.world, direct.turns[0]) }]))
  expect not sunlight.glare(direct).is_empty() and direct.turns[0].needed() == 120
  expect sunlight.glare(detoured).is_empty() and 120 < detoured.turns[0].needed() < 180
}

test "a gentle turn gets the same detour, which clears it too" {
  (flight, ordinary) = (Flight(gentle_sample(6)), Flight(sample.plan()))
  detour = suggest(flight.world, flight.turns[4])
  expect detour == suggest(ordinary.world, ordinary.turns[4])
  expect sunlight.glare(Flight(gentle_sample(6, detour: detour))).is_empty()
}

test "no detour helps a turn that ends in the Sun" {
  flight = Flight(plan_of([rolled(1, 0, 100, 0), rolled(2, 500, 600, 80)]))
  expect suggest(flight.world, flight.turns[0]) is none
}

test "a suggested detour passes the flight's own check" (
  mission: Mission,
  from: Sketch,
  to: Sketch,
) {
  set_time_limit(120s)
  var plan = sketched(mission, [from, to])
  turn = Flight(plan).turns[0]
  detour = suggest(World(plan.mission), turn) else return
  expect plan.schedule.put(Clip { ..turn.clip, detour })
  flight = Flight(plan)
  for step in flight.steps {
    if step.activity is :turn(_) {
      expect sunlight.closest_angle(flight, step.span) >= F64(mission.keep_out)
    }
  }
}
