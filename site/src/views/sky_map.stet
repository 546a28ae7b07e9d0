import ../drawing/path { Point }
import ../drawing/sky
import ../rules/clip { Clip }
import ../rules/spans
import ../rules/sunlight
import ../state/planner
import ../state/playback
import ../state/selection

// The map is 360° across, and has a margin.
const map_width = 380.0

live step = planner.flight.step_at(playback.second)
live attitude = planner.flight.attitude(playback.second)
live is_blinded = sunlight.is_blinded(planner.flight, playback.second)

pub view SkyMap() {
  <section class="sky" aria-label="Sky">
    <h2>{@step.title()}</h2>
    <div class="frame"><Chart/></div>
    <Readouts/>
  </section>
}

view Chart() {
  var is_steering = false

  // While a turn is selected, a press puts its detour under the pointer.
  fn press(event: PointerEvent) {
    if event.button != 0 { return }
    planner.grab(selection.turn?.clip else return)
    @is_steering = true
    steer(event)
  }

  <svg
    viewBox="{-map_width / 2.0} {-map_width / 2.0} {map_width} {map_width}"
    role="img"
    aria-label="Where the camera points, on a map of the sky around the Sun"
    class.steering={selection.turn is not none}
    on.pointerdown={press(event)}
    on.pointermove={if @is_steering { steer(event) }}
    on.pointerup={
      @is_steering = false
      planner.drop()
    }
    on.pointercancel={
      @is_steering = false
      planner.cancel_drag()
    }
  >
    <Backdrop/>
    <Pointing/>
    <text class="key camera-key" x="-190" y="-176">"● Camera"</text>
    <text class="key earth" x="-190" y="-158">"○ Antenna"</text>
  </svg>
}

fn steer(event: PointerEvent) {
  grabbed = planner.grabbed else return
  point = (Point { x: event.x / event.width, y: event.y / event.height } - 0.5) * map_width
  planner.drag_to(Clip { ..grabbed, detour: sky.detour_at(point) })
}

view Backdrop() {
  (world, second) = (planner.world, playback.second)
  earth = sky.place(world.sun, world.earth.up)
  nadir = sky.place(world.sun, -world.orbit.position(second))

  <circle class="dome" r="180"/>
  <path class="moon" d={sky.moon_outline(world, second)}/>
  <text class="moon-name" x={nadir.x * 0.9} y={nadir.y * 0.9}>"Moon"</text>
  for angle in [60, 120, 180] {
    <circle class="ring" r={angle}/>
    <text class="scale" y={angle - 8}>
      if angle == 180 { "180° from the Sun" } else { "{angle}°" }
    </text>
  }
  <circle class="keep-out" r={world.mission.keep_out}/>
  <g class="sun" class.eclipsed={world.is_in_shadow(second)}>
    <circle r="6"/>
    <text y="-12">"Sun"</text>
  </g>
  <g class="earth" class.eclipsed={world.is_earth_hidden(second)}>
    <circle cx={earth.x} cy={earth.y} r="4.5"/>
    <text x={earth.x} y={earth.y + 23.0}>"Earth"</text>
  </g>
}

// The trail is the selected turn's, or else that of the step at the playhead.
view Pointing() {
  live camera = sky.place(planner.world.sun, @attitude.camera())
  live antenna = sky.place(planner.world.sun, @attitude.antenna())
  live span = selection.turn?.span() else @step.span
  live trail = sky.camera_path(planner.flight, @span)

  <path
    class="trail"
    class.turning={selection.turn is not none or @step.activity is :turn(_)}
    d={@trail}
  />
  <circle class="antenna" cx={@antenna.x} cy={@antenna.y} r="9"/>
  if selection.turn?.clip.detour is some(detour) {
    place = sky.place_detour(detour)
    <path class="waypoint" d="M {place.pair()} m 0 -11 l 11 11 -11 11 -11 -11 Z"/>
  }
  <circle class="camera" class.blinded={@is_blinded} cx={@camera.x} cy={@camera.y} r="7"/>
}

view Readouts() {
  sun_angle = sunlight.show_angle(planner.world.sun_angle(@attitude))
  aboard = planner.review.recorder.tallies[playback.second].aboard

  <dl class="readouts">
    <div><dt>"Camera to Sun"</dt><dd class.bad={@is_blinded}>"{sun_angle}°"</dd></div>
    <div>
      <dt>"Turning at"</dt><dd>"{planner.flight.rate_at(playback.second).to_fixed(2)}°/s"</dd>
    </div>
    <div>
      <dt>"Earth"</dt>
      if spans.covers(planner.review.contacts, playback.second) {
        <dd class="good">"In contact"</dd>
      } else if planner.world.is_earth_hidden(playback.second) {
        <dd>"Hidden"</dd>
      } else {
        <dd>"In view"</dd>
      }
    </div>
    <div><dt>"Aboard"</dt><dd>"{aboard.with_commas()} Mbit"</dd></div>
  </dl>
}
