import ./clip { Clip }
import ./mission { Mission }
import ./plan { Plan }
import ./schedule { Schedule }

// The plan that a first visit opens. It has a short gap, a blackout and a sunstruck turn to mend.
pub fn plan() -> Plan {
  clips = [
    Clip { id: 1, target: :crater(:plato), start: 600, end: 2000 },
    Clip { id: 2, target: :earth, start: 2500, end: 3900, roll: -90 },
    Clip { id: 3, target: :crater(:tycho), start: 7600, end: 8600 },
    Clip { id: 4, target: :crater(:copernicus), start: 9300, end: 10_500 },
    Clip { id: 5, target: :earth, start: 11_500, end: 12_900, roll: 150 },
    Clip { id: 6, target: :crater(:clavius), start: 17_000, end: 18_300 },
  ]

  var schedule = Schedule()
  for clip in clips {
    if not schedule.put(clip) { panic("the sample's clips overlap") }
  }

  Plan { mission: Mission {}, schedule }
}
