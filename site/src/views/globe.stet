import extra/gestures
import ../drawing/lens { Lens, Viewpoint }
import ../drawing/path { Point }
import ../drawing/scenery
import ../rules/moon { Crater }
import ../rules/vector { Vector }
import ../state/planner
import ../state/playback
import ./craft_picture { CraftPicture }
import ./moon_picture { MoonPicture }

// The view starts from `tilt` and `spin`, and draws the craft at `craft_size`.
table Vantage | label: Str    | tilt: F64 | spin: F64 | craft_size: F64 {
  orbit       | "Whole orbit" | 14.0      | 36.0      | 6.5
  chase       | "Ride along"  | 30.0      | 22.0      | 13.0
}

live targets = Crater.all.filter(crater => {
  planner.plan.schedule.clips.any(clip => clip.target == :crater(crater))
})

pub view Globe() {
  var vantage = Vantage.orbit
  var viewpoint = Vantage.orbit.viewpoint()
  var pointers = gestures.Pointers.new()
  live lens = match @vantage {
    :orbit => Lens.on_orbit(planner.world.orbit, @viewpoint)
    :chase => Lens.on_craft(planner.world.orbit, playback.second, @viewpoint)
  }

  fn follow(motion: gestures.Motion) {
    @viewpoint = Viewpoint {
      tilt: (@viewpoint.tilt + motion.dy * 0.4).clamp(-89.0, 89.0),
      spin: @viewpoint.spin - motion.dx * 0.4,
      zoom: (@viewpoint.zoom * motion.scale).clamp(0.6, 3.0),
    }
  }

  // The timeline zooms by the same keys, so they stop here.
  fn press(event: KeyEvent) {
    follow(gestures.key(event, 500.0, 440.0) else return)
    event.prevent_default()
    event.stop_propagation()
  }

  <section class="globe" aria-label="Orbit">
    <svg
      viewBox="-250 -220 500 440"
      role="img"
      aria-label="The Moon, and the craft with its viewing cones"
      tabindex="0"
      on.keydown={press(event)}
      on.pointerdown={@pointers.press(event)}
      on.pointermove={if @pointers.move(event) is some(motion) { follow(motion) }}
      on.pointerup={@pointers.lift(event)}
      on.pointercancel={@pointers.cancel(event)}
      on.wheel.prevent={follow(gestures.wheel(event, always_zooms: true))}
    >
      <Scene lens={@lens} craft_size={@vantage.craft_size}/>
    </svg>
    <div class="segmented" role="group" aria-label="View">
      for choice in Vantage.all {
        <button
          class="small"
          aria-pressed={@vantage == choice}
          on.click={(@vantage, @viewpoint) = (choice, choice.viewpoint())}
        >
          {choice.label}
        </button>
      }
    </div>
    <ul class="legend">
      <li class="camera">"Camera"</li>
      <li class="antenna">"Antenna"</li>
      <li class="keep-out">"Sun keep-out"</li>
    </ul>
  </section>
}

fn Vantage.viewpoint(self) -> Viewpoint { Viewpoint { tilt: @tilt, spin: @spin } }

// On the far half of its orbit the craft is drawn under the Moon, with a ghost on top to find it
// by.
view Scene(lens: Lens, craft_size: F64) {
  live is_far = not lens.faces(planner.world.orbit.position(playback.second))

  <path class="stars" d={scenery.stars}/>
  <path class="orbit" d={half_orbit(lens, 0.5)}/>
  if @is_far { <CraftPicture lens={lens} size={craft_size}/> }
  <MoonPicture lens={lens} sun={planner.world.sun.up} named={@targets}/>
  <path class="orbit" d={half_orbit(lens, 0.0)}/>
  <Beacon lens={lens} direction={planner.world.sun.up} name="Sun" kind="sun"/>
  <Beacon lens={lens} direction={planner.world.earth.up} name="Earth" kind="earth"/>
  <g class.ghostly={@is_far}><CraftPicture lens={lens} size={craft_size}/></g>
}

// The half of the orbit whose middle is `laps` on from the point that's nearest to the eye.
fn half_orbit(lens: Lens, laps: F64) -> Text {
  middle = planner.world.orbit.laps_to(lens.eye.up) + laps
  path.line(
    List.filled_by(
      61,
      i => lens.project(planner.world.orbit.position_after(middle + F64(i - 30) / 120.0)),
    )
  )
}

// The Sun and Earth are far out of the picture, so each is marked at its edge.
view Beacon(lens: Lens, direction: Vector, name: Str, kind: Literal) {
  flat = lens.flatten(direction)
  toward = if flat.length() > 1e-6 { flat / flat.length() } else { Point { x: 1.0 } }
  depth = direction.dot(lens.eye.up)

  <g class="beacon {kind}" transform="translate({toward.x * 198.0} {toward.y * 185.0})">
    <circle r="14" opacity="0.18"/>
    <circle r="7"/>
    <text y={if kind == "sun" { -15 } else { 24 }}>
      {name}
      if depth > 0.5 { ", toward you" } else if depth < -0.5 { ", far behind" }
    </text>
  </g>
}
