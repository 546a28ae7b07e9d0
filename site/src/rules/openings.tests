import ./helpers { downlink, plain, plan_of }
import ./mission { Mission }

test "a downlink starts now, or when Earth rises, or after time for a turn" {
  plan = plan_of([downlink(1, 0, 500)])
  expect next(plan, :earth, 1000) == downlink(2, 1000, 1900)
  expect next(plan, :earth, 1800) == downlink(2, 1800, 2139)
  expect next(plan, :earth, 3000) == downlink(2, 4928, 5828)
  expect next(plan, :earth, each(100, 7067)) == downlink(2, 620, 1520)
}

test "a crater's clip is centered on its pass" {
  // Peary is 88.7° along the lap, which is at 1742 s.
  clip = next(plan_of([]), :crater(:peary), 0) else panic("there's a pass")
  expect ((clip.start + clip.end) / 2 - 1742).abs() <= 1
}

test "a crater that never rises has no opening, but can still be placed" {
  expect next(plan_of([]), :crater(:langrenus), 0) is none
  expect anywhere(plan_of([]), :crater(:langrenus), 50)?.start == 50
  expect anywhere(plan_of([downlink(1, 0, 7000)]), :earth, 50) is none
}

test "a new clip keeps above the least elevation, however brief that makes its pass" {
  plan = plan_of([], Mission { ..plain, least_elevation: each(10, 30, 60) })
  clip = next(plan, :crater(:peary), 0) else panic("there's a pass")
  expect in_view(World(plan.mission), :crater(:peary), plan.seconds()) == [clip.span()]
}
