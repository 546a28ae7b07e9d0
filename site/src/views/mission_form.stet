import ../rules/clock
import ../rules/mission { Hundredths, Mission, TurnRate }
import ../rules/plan { Plan }
import ../state/planner
import ./number_field { NumberField, refuse }

live mission = planner.settled.mission

pub view MissionForm() {
  <OrbitFields/>
  <CraftFields/>
  <PictureFields/>
  <SkyFields/>
}

fn set(mission: Mission) { planner.change(Plan { ..planner.settled, mission }) }

view OrbitFields() {
  <h2>
    "Orbit "
    <small class="hint">"{clock.show_length(planner.world.orbit.second_after(1.0))} a lap"</small>
  </h2>
  <div class="fields">
    <NumberField
      label="Altitude (km)"
      number={@mission.altitude}
      low={50}
      high={1000}
      on.set={set(Mission { ..@mission, altitude: value })}
    />
    <NumberField
      label="Orbits"
      number={@mission.orbits}
      low={1}
      high={6}
      on.set={set(Mission { ..@mission, orbits: value })}
    />
    <NumberField
      label="Inclination (°)"
      number={@mission.inclination}
      low={0}
      high={180}
      on.set={set(Mission { ..@mission, inclination: value })}
    />
    <NumberField
      label="Ascending node (°E)"
      number={@mission.node_longitude}
      low={-180}
      high={180}
      on.set={set(Mission { ..@mission, node_longitude: value })}
    />
  </div>
}

fn set_rate(entered: Hundredths) {
  turn_rate = TurnRate.of(entered) else return refuse("Rate limit (°/s)", "0.05 to 3")
  set(Mission { ..@mission, turn_rate })
}

view CraftFields() {
  rate: Hundredths = @mission.turn_rate

  <h2>"Craft"</h2>
  <div class="fields">
    <label>
      "Rate limit (°/s)"
      <input type="number" step="0.01" value={rate} on.change={set_rate(value)}/>
    </label>
    <NumberField
      label="Sun keep-out (°)"
      number={@mission.keep_out}
      low={5}
      high={90}
      on.set={set(Mission { ..@mission, keep_out: value })}
    />
  </div>
  <label class="hint">
    <input
      type="checkbox"
      role="switch"
      checked={@mission.trusts_shadow}
      on.change={set(Mission { ..@mission, trusts_shadow: checked })}
    />
    "Lift the keep-out in the Moon's shadow"
  </label>
}

view PictureFields() {
  <h2>"Pictures"</h2>
  <div class="fields">
    <NumberField
      label="Recorder (Mbit)"
      number={@mission.recorder}
      low={100}
      high={1_000_000}
      on.set={set(Mission { ..@mission, recorder: value })}
    />
    <NumberField
      label="Camera rate (Mbit/s)"
      number={@mission.camera_rate}
      low={1}
      high={1000}
      on.set={set(Mission { ..@mission, camera_rate: value })}
    />
    <NumberField
      label="Downlink rate (Mbit/s)"
      number={@mission.downlink_rate}
      low={1}
      high={1000}
      on.set={set(Mission { ..@mission, downlink_rate: value })}
    />
    <NumberField
      label="Lock-on (s)"
      number={@mission.lock_on}
      low={0}
      high={600}
      on.set={set(Mission { ..@mission, lock_on: value })}
    />
    <NumberField
      label="Least elevation (°)"
      number={@mission.least_elevation}
      low={0}
      high={80}
      on.set={set(Mission { ..@mission, least_elevation: value })}
    />
  </div>
}

view SkyFields() {
  <h2>"Sun and Earth " <small class="hint">"where each is overhead"</small></h2>
  <div class="fields">
    <NumberField
      label="Sun longitude (°E)"
      number={@mission.sun_longitude}
      low={-180}
      high={180}
      on.set={set(Mission { ..@mission, sun_longitude: value })}
    />
    <NumberField
      label="Sun latitude (°N)"
      number={@mission.sun_latitude}
      low={-90}
      high={90}
      on.set={set(Mission { ..@mission, sun_latitude: value })}
    />
    <NumberField
      label="Earth longitude (°E)"
      number={@mission.earth_longitude}
      low={-180}
      high={180}
      on.set={set(Mission { ..@mission, earth_longitude: value })}
    />
    <NumberField
      label="Earth latitude (°N)"
      number={@mission.earth_latitude}
      low={-90}
      high={90}
      on.set={set(Mission { ..@mission, earth_latitude: value })}
    />
  </div>
}
