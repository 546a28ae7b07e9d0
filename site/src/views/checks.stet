import icons { Icon }
import widgets/toasts
import ../rules/clip { Clip }
import ../rules/clock
import ../rules/detours
import ../rules/extra_downlink
import ../rules/findings { Finding }
import ../rules/recorder { Shortfall }
import ../rules/remedies { remedy_for }
import ../rules/spans { Span }
import ../rules/sunlight
import ../rules/trims
import ../rules/turn { Turn }
import ../state/planner
import ../state/selection

pub view Checks() {
  if planner.review.findings.is_empty() {
    closest =
      sunlight.closest_angle(planner.flight, Span { start: 0, end: planner.flight.seconds() })
    <div class="all-clear">
      <Icon name={icons.circle_check}/>
      <strong>"All checks pass"</strong>
      <p>
        "Each of the {planner.flight.seconds().with_commas()} seconds was checked. "
        "The camera comes no closer to the Sun than {sunlight.show_angle(closest)}°."
      </p>
    </div>
  } else {
    <Findings findings={planner.review.findings.sorted_by(finding => Int(finding.fault))}/>
  }
}

pub view Findings(findings: [Finding]) {
  <ul class="findings" tabindex="-1">
    for i, finding in findings key i {
      <li class.serious={finding.fault.is_serious}>
        <button class="plain" on.click={selection.select_finding(finding)}>
          <strong>{finding.summary()}</strong>
          <small>{place_of(finding)}</small>
        </button>
        match remedy_for(planner.plan, planner.review, finding) {
          :change(label, clip) => <RemedyButton on.press={planner.put(clip)}>{label}</RemedyButton>
          :trim(cut) => <RemedyButton on.press={make_trim(cut)}>
            "Trim to what's in view"
          </RemedyButton>
          :detour(turn) => <DetourButton turn={turn}/>
          :downlink(shortfall) => <RemedyButton on.press={add_downlink(shortfall)}>
            <Icon name={icons.satellite_dish}/>"Add a downlink"
          </RemedyButton>
          :advice(advice) => <p>{advice}</p>
        }
      </li>
    }
  </ul>
}

// A mended finding gives its place to the next, which a double click mustn't mend too.
view RemedyButton(children: view(), on.press) {
  <button class="small" on.click={if event.click_count < 2 { on.press() }}>
    children()
  </button>
}

fn place_of(finding: Finding) -> Text {
  step = finding.step else return "At the end, {clock.show(planner.flight.seconds())}"
  "{step.title()}, at {clock.show(finding.start)}"
}

fn make_trim(cut: Clip) {
  changed = trims.apply(planner.settled, cut) else {
    why = "That trim would move a turn and cost contact or imaging, so nothing was changed."
    return toasts.show(why, kind: :warning)
  }

  planner.change(changed)
}

pub view DetourButton(turn: Turn) {
  <RemedyButton on.press={add_detour(turn)}>
    <Icon name={icons.route}/>
    if turn.clip.detour is none { "Add a detour" } else { "Find a safe detour" }
  </RemedyButton>
}

fn add_detour(turn: Turn) {
  detour = detours.suggest(planner.world, turn) else {
    why = "No detour was found that clears the Sun. Check the clips at each end of the turn."
    return toasts.show(why, kind: :warning)
  }

  planner.put(Clip { ..turn.clip, detour })
  selection.select_turn(turn)
}

fn add_downlink(shortfall: Shortfall) {
  clip = extra_downlink.suggest(planner.settled, shortfall) else {
    why = "No downlink was found that would lessen that, so nothing was changed."
    return toasts.show(why, kind: :warning)
  }

  planner.put(clip)
  selection.select_clip(clip)
}
