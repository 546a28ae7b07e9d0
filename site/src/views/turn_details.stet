import ../rules/clip { Clip, Detour }
import ../rules/sunlight
import ../rules/turn { Turn }
import ../state/planner
import ./checks { DetourButton, Findings }
import ./number_field { NumberField }

// A detour that's to be typed in starts out here.
const away_from_sun = Detour { sun_angle: 180, bearing: 0 }

pub view TurnDetails(turn: Turn) {
  findings = planner.review.findings_in(turn.span())

  <h2>{turn.title()}</h2>
  <Figures turn={turn}/>
  <GentleSwitch turn={turn}/>
  <Findings findings={findings}/>
  if turn.clip.detour is some(detour) {
    <DetourFields detour={detour} on.reroute={planner.put(Clip { ..turn.clip, detour: value })}/>
  } else {
    <div class="row">
      if not findings.any(finding => finding.fault is :glare) { <DetourButton turn={turn}/> }
      <button class="small" on.click={planner.put(Clip { ..turn.clip, detour: away_from_sun })}>
        "Type in a detour"
      </button>
    </div>
  }
  <p class="hint">"Press or drag on the sky map to send the camera through that point."</p>
}

view Figures(turn: Turn) {
  closest = sunlight.closest_angle(planner.flight, turn.span())
  rate = if turn.clip.is_gentle {
    planner.flight.fastest_rate(turn.span()).to_fixed(3)
  } else {
    "{planner.world.mission.turn_rate}"
  }

  <dl class="figures">
    <div><dt>"Needs"</dt><dd>"{turn.needed()} s"</dd></div>
    <div><dt>"Gap"</dt><dd>"{turn.gap()} s"</dd></div>
    if turn.missing > 0 {
      <div><dt>"Missing"</dt><dd class="bad">"{turn.missing} s"</dd></div>
    } else {
      <div><dt>"Spare"</dt><dd class="good">"{turn.gap() - turn.needed()} s"</dd></div>
    }
    <div><dt>"Rotation"</dt><dd>"{turn.route.degrees().to_fixed(1)}°"</dd></div>
    <div><dt>"Rate"</dt><dd>"{rate}°/s"</dd></div>
    <div><dt>"Closest to Sun"</dt><dd>"{sunlight.show_angle(closest)}°"</dd></div>
  </dl>
}

view GentleSwitch(turn: Turn) {
  <div class="row">
    <label>
      <input
        type="checkbox"
        role="switch"
        aria-describedby="gentle-hint"
        checked={turn.clip.is_gentle}
        on.change={planner.put(Clip { ..turn.clip, is_gentle: checked })}
      />
      "Gentle"
    </label>
    <span id="gentle-hint" class="hint">
      if turn.missing > 0 {
        "Has no effect on a short gap."
      } else {
        "Spreads the turn over its gap."
      }
    </span>
  </div>
}

view DetourFields(detour: Detour, on.reroute: Detour?) {
  <div class="fields">
    <NumberField
      label="Detour from Sun (°)"
      number={detour.sun_angle}
      low={0}
      high={180}
      on.set={on.reroute(Detour { ..detour, sun_angle: value })}
    />
    <NumberField
      label="Around Sun (°)"
      number={detour.bearing}
      low={-180}
      high={180}
      on.set={on.reroute(Detour { ..detour, bearing: value })}
    />
  </div>
  <div><button class="small" on.click={on.reroute(none)}>"Remove the detour"</button></div>
}
