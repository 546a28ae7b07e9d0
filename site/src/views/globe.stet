import extra/gestures
import ../drawing/lens { Lens, Viewpoint }
import ../drawing/path { Point }
import ../drawing/scenery
import ../rules/moon { Crater }
import ../rules/vector { Vector }
import ../state/planner
import ./moon_picture { MoonPicture }

live world = planner.flight.world

live targets = Crater.all.filter(crater => {
  planner.plan.schedule.clips.any(clip => clip.target == :crater(crater))
})

pub view Globe() {
  var viewpoint = Viewpoint { tilt: 16.0, spin: 22.0 }
  var pointers = gestures.Pointers.new()
  live lens = Lens.on_orbit(@world.orbit, @viewpoint)

  fn follow(motion: gestures.Motion) {
    @viewpoint = Viewpoint {
      tilt: (@viewpoint.tilt + motion.dy * 0.4).clamp(-89.0, 89.0),
      spin: @viewpoint.spin - motion.dx * 0.4,
      zoom: (@viewpoint.zoom * motion.scale).clamp(0.6, 3.0),
    }
  }

  <section class="globe" aria-label="Orbit">
    <svg
      viewBox="-250 -220 500 440"
      role="img"
      aria-label="The Moon, and the craft with its viewing cones"
      on.pointerdown={@pointers.press(event)}
      on.pointermove={if @pointers.move(event) is some(motion) { follow(motion) }}
      on.pointerup={@pointers.lift(event)}
      on.pointercancel={@pointers.cancel(event)}
      on.wheel.prevent={follow(gestures.wheel(event, always_zooms: true))}
    >
      <Scene lens={@lens}/>
    </svg>
  </section>
}

view Scene(lens: Lens) {
  <path class="stars" d={scenery.stars}/>
  <path class="orbit" d={half_orbit(lens, 0.5)}/>
  <MoonPicture lens={lens} sun={@world.sun.up} named={@targets}/>
  <path class="orbit" d={half_orbit(lens, 0.0)}/>
  <Beacon lens={lens} direction={@world.sun.up} name="Sun" kind="sun"/>
  <Beacon lens={lens} direction={@world.earth.up} name="Earth" kind="earth"/>
}

// The half of the orbit whose middle is `laps` on from the point that's nearest to the eye.
fn half_orbit(lens: Lens, laps: F64) -> Text {
  middle = @world.orbit.laps_to(lens.eye.up) + laps
  path.line(
    List.filled_by(61, i => lens.project(@world.orbit.position_after(middle + F64(i - 30) / 120.0)))
  )
}

// The Sun and Earth are far out of the picture, so each is marked at its edge.
view Beacon(lens: Lens, direction: Vector, name: Str, kind: Literal) {
  flat = lens.flatten(direction)
  toward = if flat.length() > 1e-6 { flat / flat.length() } else { Point { x: 1.0 } }
  depth = direction.dot(lens.eye.up)

  <g class="beacon {kind}" transform="translate({toward.x * 222.0} {toward.y * 185.0})">
    <circle r="14" opacity="0.18"/>
    <circle r="7"/>
    <text y="27">{name}</text>
    if depth.abs() > 0.5 {
      <text y="39" class="depth">
        if depth > 0.0 { "toward you" } else { "far behind" }
      </text>
    }
  </g>
}
