import ../drawing/craft
import ../drawing/lens { Lens }
import ../drawing/path
import ../rules/moon
import ../rules/sunlight
import ../rules/vector { Vector }
import ../state/planner
import ../state/playback

// These half-angles are only for the picture. The keep-out cone is drawn at its real angle.
const camera_cone = 7.0
const antenna_cone = 5.0

live position = planner.world.orbit.position(playback.second)
live attitude = planner.flight.attitude(playback.second)

// `size` is half the width of the craft's body, in picture units.
pub view CraftPicture(lens: Lens, size: F64) {
  reach = size * 9.0 / lens.scale
  to_ground = moon.distance_to_ground(@position, @attitude.camera()) else reach

  <g class="craft" class.blinded={sunlight.is_blinded(planner.flight, playback.second)}>
    <Cone
      lens={lens}
      kind="keep-out"
      axis={@attitude.camera()}
      angle={F64(planner.world.mission.keep_out)}
      reach={reach}
    />
    <Cone
      lens={lens}
      kind="camera"
      axis={@attitude.camera()}
      angle={camera_cone}
      reach={to_ground * 1.5}
    />
    <Cone
      lens={lens}
      kind="antenna"
      axis={@attitude.antenna()}
      angle={antenna_cone}
      reach={reach * 1.5}
    />
    if not planner.world.is_in_shadow(playback.second) {
      sunward = @position + planner.world.sun.up * (reach * 1.5)
      <path class="sunbeam" d={path.line([lens.project(@position), lens.project(sunward)])}/>
    }
    for i, face in craft.faces(lens, @position, @attitude, planner.world.sun.up, size) key i {
      <path
        class="face"
        d={face.outline}
        fill="hsl({face.material.hue} {face.material.saturation}% {face.lightness}%)"
      />
    }
  </g>
}

view Cone(lens: Lens, kind: Literal, axis: Vector, angle: F64, reach: F64) {
  <g class="cone {kind}">
    <path d={craft.cone(lens, @position, axis, angle, reach)}/>
    <path class="mouth" d={craft.cone_mouth(lens, @position, axis, angle, reach)}/>
  </g>
}
