// The craft and its cones. Their directions are true, but the craft is drawn far larger than life.
import ../rules/attitude { Attitude, antenna_axis, camera_axis }
import ../rules/moon
import ../rules/vector { Compass, Vector }
import ./lens { Lens }
import ./path

pub table Material | hue: Int | saturation: Int {
  foil             | 42       | 75
  cells            | 222      | 65
  dish             | 150      | 45
  barrel           | 198      | 70
}

// A flat part of the craft as it's drawn. Its lightness is a percentage.
pub data Face { outline: Text, material: Material, lightness: F64 }

// The same in the craft's own axes, in which its body reaches 1 from its center.
data Plate { corners: List<Vector>, material: Material }

const plates =
  body() + wings() + tube(camera_axis, 0.5, 0.6, :barrel) + tube(antenna_axis, 0.1, 1.3, :dish)

// The farthest face comes first, so that nearer ones are painted over it.
pub fn faces(
  lens: Lens,
  position: Vector,
  attitude: Attitude,
  sun: Vector,
  size: F64,
) -> List<Face> {
  plates
    .map(plate => Plate { ..plate, corners: plate.corners.map(it => attitude.rotate(it)) })
    .sorted_by(plate => (plate.corners[0] + plate.corners[2]).dot(lens.eye.up))
    .map(plate => Face {
      outline: path.polygon(
        plate.corners.map(it => lens.project(position) + lens.flatten(it) * size)
      ),
      material: plate.material,
      lightness: 47.0 + 24.0 * plate.visible_side(lens).dot(sun),
    })
}

// The outline of a cone, whose rays stop at the ground or after `reach` kilometers.
pub fn cone(lens: Lens, apex: Vector, axis: Vector, half_angle: F64, reach: F64) -> Text {
  rim = cone_rim(apex, axis, half_angle, reach)
  path.polygon(path.hull((rim + [apex]).map(it => lens.project(it))))
}

pub fn cone_mouth(lens: Lens, apex: Vector, axis: Vector, half_angle: F64, reach: F64) -> Text {
  path.polygon(cone_rim(apex, axis, half_angle, reach).map(it => lens.project(it)))
}

fn cone_rim(apex: Vector, axis: Vector, half_angle: F64, reach: F64) -> List<Vector> {
  Compass.around(axis).ring(half_angle, 32).map(ray => {
    apex + ray * min(moon.distance_to_ground(apex, ray) else reach, reach)
  })
}

fn Plate.visible_side(self, lens: Lens) -> Vector {
  normal = (@corners[1] - @corners[0]).cross(@corners[2] - @corners[0]).unit()
  if lens.faces(normal) { normal } else { -normal }
}

fn rectangle(center: Vector, across: Vector, along: Vector, material: Material) -> Plate {
  Plate {
    corners: [
      center + across + along,
      center + across - along,
      center - across - along,
      center - across + along,
    ],
    material,
  }
}

fn body() -> List<Plate> {
  axes = [Vector { x: 1.0 }, Vector { y: 1.0 }, Vector { z: 1.0 }]
  List.filled_by(6, side => {
    outward = if side < 3 { axes[side] } else { -axes[side - 3] }
    rectangle(outward, axes[(side + 1) % 3], axes[(side + 2) % 3], :foil)
  })
}

fn wings() -> List<Plate> {
  [-4.4, -3.1, -1.8, 1.8, 3.1, 4.4].map(y => {
    rectangle(Vector { y }, Vector { x: 0.65, z: 0.65 }, Vector { y: 0.6 }, :cells)
  })
}

// A ring of plates that stands on the body, and widens from one radius to another.
fn tube(axis: Vector, base: F64, mouth: F64, material: Material) -> List<Plate> {
  spokes = Compass.around(axis).ring(90.0, 12)
  List.filled_by(spokes.size, i => {
    (one, next) = (spokes[i], spokes[(i + 1) % spokes.size])
    tip = axis * 1.9
    Plate {
      corners: [axis + one * base, axis + next * base, tip + next * mouth, tip + one * mouth],
      material,
    }
  })
}
