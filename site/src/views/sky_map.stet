import ../drawing/sky
import ../rules/spans
import ../rules/sunlight
import ../state/planner
import ../state/playback

live step = planner.flight.step_at(playback.second)
live attitude = planner.flight.attitude(playback.second)
live is_blinded = sunlight.is_blinded(planner.flight, playback.second)

pub view SkyMap() {
  <section class="sky" aria-label="Sky">
    <h2>{@step.title()}</h2>
    <div class="frame"><Chart/></div>
    <Readouts/>
  </section>
}

view Chart() {
  live earth = sky.place(planner.world.sun, planner.world.earth.up)
  live camera = sky.place(planner.world.sun, @attitude.camera())
  live antenna = sky.place(planner.world.sun, @attitude.antenna())
  live nadir = sky.place(planner.world.sun, -planner.world.orbit.position(playback.second))
  live trail = sky.camera_path(planner.flight, @step.span)

  <svg
    viewBox="-190 -190 380 380"
    role="img"
    aria-label="Where the camera points, on a map of the sky around the Sun"
  >
    <circle class="dome" r="180"/>
    <path class="moon" d={sky.moon_outline(planner.world, playback.second)}/>
    <text class="scale" x={@nadir.x * 0.9} y={@nadir.y * 0.9}>"Moon"</text>
    for angle in [60, 120, 180] {
      <circle class="ring" r={angle}/>
      <text class="scale" y={angle - 5}>
        if angle == 180 { "180° from the Sun" } else { "{angle}°" }
      </text>
    }
    <circle class="keep-out" r={planner.world.mission.keep_out}/>
    <g class="sun" class.eclipsed={planner.world.is_in_shadow(playback.second)}>
      <circle r="6"/>
      <text y="20">"Sun"</text>
    </g>
    <g class="earth" class.eclipsed={planner.world.is_earth_hidden(playback.second)}>
      <circle cx={@earth.x} cy={@earth.y} r="4.5"/>
      <text x={@earth.x} y={@earth.y + 23.0}>"Earth"</text>
    </g>
    <path class="trail" class.turning={@step.activity is :turn(_)} d={@trail}/>
    <circle class="antenna" cx={@antenna.x} cy={@antenna.y} r="9"/>
    <circle class="camera" class.blinded={@is_blinded} cx={@camera.x} cy={@camera.y} r="7"/>
  </svg>
}

view Readouts() {
  sun_angle = sunlight.show_angle(planner.world.sun_angle(@attitude))

  <dl class="readouts">
    <div><dt>"Camera to Sun"</dt><dd class.bad={@is_blinded}>"{sun_angle}°"</dd></div>
    <div>
      <dt>"Turning at"</dt><dd>"{planner.flight.rate_at(playback.second).to_fixed(2)}°/s"</dd>
    </div>
    <div>
      <dt>"Earth"</dt>
      if spans.covers(planner.review.contacts, playback.second) {
        <dd class="good">"In contact"</dd>
      } else if planner.world.is_earth_hidden(playback.second) {
        <dd>"Hidden"</dd>
      } else {
        <dd>"In view"</dd>
      }
    </div>
  </dl>
}
