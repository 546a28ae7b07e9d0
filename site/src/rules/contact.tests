import ./clip { Clip }
import ./helpers { downlink, imaging, plain, plan_of, rolled }
import ./mission { Mission }

fn contacts_of(clips: [Clip]) -> List<Span> {
  flight = Flight(plan_of(clips))
  contacts(flight, downlinks(flight))
}

test "a downlink is cut in two by the Moon" {
  // Earth is hidden within asin(1737.4 / 1837.4) = 71.01° of the far side: 2139.7 s to 4927.8 s.
  expect contacts_of([downlink(1, 1000, 6000)])
    == [Span { start: 1000, end: 2139 }, Span { start: 4928, end: 6000 }]
}

test "a downlink that's wholly behind the Moon counts for nothing" {
  expect contacts_of([downlink(1, 3000, 4000)]).is_empty()
}

test "missing seconds, holds and crater clips aren't contact" {
  clips = [rolled(1, 50, 100, 0), rolled(2, 150, 600, -120), imaging(3, :plato, 900, 1100)]
  expect contacts_of(clips) == [Span { start: 50, end: 100 }, Span { start: 220, end: 600 }]
}

test "a second in which Earth dips behind the Moon and comes out again isn't contact" {
  // Earth is hidden from 4041.17 s to 4041.78 s.
  mission = Mission {
    ..plain,
    altitude: 868,
    inclination: 75,
    node_longitude: 64,
    earth_latitude: -26,
  }

  flight = Flight(plan_of([downlink(1, 4000, 4100)], mission))
  expect contacts(flight, downlinks(flight))
    == [Span { start: 4000, end: 4041 }, Span { start: 4042, end: 4100 }]
}
