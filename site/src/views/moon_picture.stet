import ../drawing/labels { Mark }
import ../drawing/lens { Lens }
import ../drawing/scenery
import ../rules/moon { Crater }
import ../rules/vector { Vector }

// `named` are the craters to label.
pub view MoonPicture(lens: Lens, sun: Vector, named: [Crater]) {
  <clipPath id="limb"><path d={lens.moon_disc()}/></clipPath>
  <filter id="soften"><feGaussianBlur stdDeviation={lens.scale * 26.0}/></filter>
  <g clip-path="url(#limb)">
    <g filter="url(#soften)">
      <path class="highlands" d={lens.moon_disc()}/>
      for i, rings in scenery.shores key i { <path class="seas" d={patches(lens, rings)}/> }

      // Many faint caps, each a little wider than the night, dim the ground toward the terminator.
      for layer in 1..=20 {
        <path class="dusk" d={lens.cap(-sun, 90.0 + F64(layer).pow(1.5) * 0.6)}/>
      }
      <path class="night" d={lens.cap(-sun, 90.0)}/>
    </g>
    <path class="pits" d={patches(lens, scenery.small_craters)}/>
    <path class="pits" d={patches(lens, Crater.all.map(rim))}/>
  </g>

  facing = named.filter(crater => lens.faces(crater.position()))
  places = labels.places(facing.map(crater => mark(lens, crater)))

  for i, crater in facing key crater {
    <path class="target {crater.name}" d={lens.patch(rim(crater))}/>
    if places[i] is some(place) {
      <text
        class="crater-name"
        class.leftward={place.is_leftward}
        x={place.anchor.x}
        y={place.anchor.y}
        dy="4"
      >
        {crater.label}
      </text>
    }
  }
}

fn mark(lens: Lens, crater: Crater) -> Mark {
  Mark {
    outline: rim(crater).map(it => lens.project(it * moon.radius)),
    letters: crater.label.char_count(),
  }
}

fn patches(lens: Lens, rings: [List<Vector>]) -> Text {
  var outlines = ""
  for ring in rings {
    if ring.any(it => lens.faces(it)) { outlines.add(lens.patch(ring)) }
  }

  outlines
}

fn rim(crater: Crater) -> List<Vector> {
  crater.compass().ring((crater.diameter / 2.0 / moon.radius).to_degrees(), 24)
}
