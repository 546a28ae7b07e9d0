import json { Json }
import ./vector { Compass }

pub type Altitude = Int where 50 <= it <= 1000
pub type Inclination = Int where 0 <= it <= 180
pub type Latitude = Int where -90 <= it <= 90
pub type Bearing = Int where -180 <= it <= 180
pub type OrbitCount = Int where 1 <= it <= 6
pub type KeepOut = Int where 5 <= it <= 90
pub type Elevation = Int where 0 <= it <= 80
pub type Capacity = Int where 100 <= it <= 1_000_000
pub type DataRate = Int where 1 <= it <= 1000
pub type LockOn = Int where 0 <= it <= 600
pub type Hundredths = Decimal(2)
pub type TurnRate = Hundredths where 0.05 <= it <= 3

// The orbit, the craft's limits, and the places on the Moon that have the Sun and Earth overhead.
// The recorder is in Mbit, the camera's and the downlink's rates in Mbit/s, and lock-on in seconds.
pub data Mission is Json {
  altitude: Altitude = 500,
  inclination: Inclination = 80,
  node_longitude: Bearing = -15,
  orbits: OrbitCount = 2,
  sun_latitude: Latitude = 1,
  sun_longitude: Bearing = 55,
  earth_latitude: Latitude = 0,
  earth_longitude: Bearing = 0,
  turn_rate: TurnRate = 0.2,
  keep_out: KeepOut = 35,
  trusts_shadow: Bool = false,
  recorder: Capacity = 30_000,
  camera_rate: DataRate = 10,
  downlink_rate: DataRate = 20,
  lock_on: LockOn = 30,
  least_elevation: Elevation = 0,
}

pub fn Mission.sun(self) -> Compass { Compass.at(F64(@sun_latitude), F64(@sun_longitude)) }
pub fn Mission.earth(self) -> Compass { Compass.at(F64(@earth_latitude), F64(@earth_longitude)) }
