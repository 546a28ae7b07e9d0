import math { tau }
import ./mission { Mission }
import ./moon
import ./vector { Compass, Vector }

// The Moon's gravitational parameter, in km³/s².
const gravity = 4902.8

// A circle that starts at the ascending `node`, and is over `ahead` a quarter of a period later.
pub data Orbit { radius: F64, period: F64, node: Vector, ahead: Vector }

pub fn Orbit.new(mission: Mission) -> Orbit {
  radius = moon.radius + F64(mission.altitude)
  at_node = Compass.at(0.0, F64(mission.node_longitude))
  Orbit {
    radius,
    period: tau * (radius * radius * radius / gravity).sqrt(),
    node: at_node.up,
    ahead: at_node.direction(90.0, F64(90 - mission.inclination)),
  }
}

pub fn Orbit.position(self, second: Int) -> Vector { @position_after(F64(second) / @period) }

pub fn Orbit.position_after(self, laps: F64) -> Vector {
  (@node * (tau * laps).cos() + @ahead * (tau * laps).sin()) * @radius
}

pub fn Orbit.normal(self) -> Vector { @node.cross(@ahead) }
pub fn Orbit.second_after(self, laps: F64) -> Int { (laps * @period).round().to_int_clamped() }

// How much of a lap it takes to get from the node to the point that's nearest to a site.
pub fn Orbit.laps_to(self, site: Vector) -> F64 {
  (site.dot(@ahead).atan2(site.dot(@node)) / tau).floor_mod(1.0)
}

// The second in a lap, counting laps from 0, at which the craft is nearest to a site.
pub fn Orbit.closest_approach(self, site: Vector, lap: Int) -> Int {
  @second_after(F64(lap) + @laps_to(site))
}

// The Moon doesn't spin in this model, so every lap climbs equally high over a site.
pub fn Orbit.highest_elevation(self, site: Vector) -> F64 {
  moon.elevation(@position(@closest_approach(site, 0)), site)
}
