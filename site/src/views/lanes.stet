// The timeline's lanes that show the checks. A graph's x is the second, stretched to fit the lane.
import ../drawing/graph
import ../rules/clock
import ../rules/spans { Span }
import ../rules/sunlight
import ../state/planner

const columns = 700

// How much of the timeline's width some seconds take up.
pub fn percent(seconds: Int) -> F64 { F64(seconds) * 100.0 / F64(planner.seconds) }

pub view Bands(spans: [Span], kind: Literal, label: Str) {
  for i, span in spans key i {
    description = "{label}, {clock.show_span(span)}"
    <div
      class="band {kind}"
      style.left="{percent(span.start)}%"
      style.width="{percent(span.seconds())}%"
      role="img"
      tabindex="0"
      aria-label={description}
      data-tip={description}
    >
      <span>{label}</span>
    </div>
  }
}

pub view SunLane(zoom: Int) {
  live line = graph.points(planner.flight.seconds(), columns * zoom, span => {
    180.0 - sunlight.closest_angle(planner.flight, span)
  })

  live keep_out = planner.plan.mission.keep_out

  <div class="lane sun-lane">
    <Bands spans={planner.review.shadows} kind="shadow" label="Moon's shadow"/>
    <Bands spans={planner.review.glare} kind="glare" label="Sun in the camera"/>
    <svg
      viewBox="0 0 {planner.seconds} 180"
      preserveAspectRatio="none"
      role="img"
      aria-label="The camera's angle from the Sun"
    >
      <rect y={180 - @keep_out} width={planner.seconds} height={@keep_out}/>
      <polyline points={@line}/>
    </svg>
  </div>
}

// The top of this graph is the craft's limit.
pub view RateLane(zoom: Int) {
  live line = graph.points(planner.flight.seconds(), columns * zoom, span => {
    100.0 - planner.flight.fastest_rate(span) / planner.flight.track.limit * 100.0
  })

  <div class="lane rate-lane">
    <svg
      viewBox="0 0 {planner.seconds} 100"
      preserveAspectRatio="none"
      role="img"
      aria-label="The craft's rate of turn"
    >
      <line x2={planner.seconds}/>
      <polyline points={@line}/>
    </svg>
  </div>
}

pub view EarthLane() {
  <div class="lane earth-lane">
    <Bands spans={planner.review.blackouts} kind="blackout" label="Behind the Moon"/>
    <Bands spans={planner.review.contacts} kind="contact" label="Contact"/>
  </div>
}

// The top of this graph is a full recorder.
pub view RecorderLane(zoom: Int) {
  live losses = planner.review.recorder.losses()
  live line = graph.points(planner.flight.seconds(), columns * zoom, span => {
    recorder = planner.review.recorder
    100.0 - F64(recorder.fullest(span)) / F64(recorder.mission.recorder) * 100.0
  })

  <div class="lane recorder-lane">
    <Bands spans={@losses} kind="loss" label="Pictures lost"/>
    <svg
      viewBox="0 0 {planner.seconds} 100"
      preserveAspectRatio="none"
      role="img"
      aria-label="How full the recorder is"
    >
      <line x2={planner.seconds}/>
      <polygon points="0,100 {@line}{planner.flight.seconds()},100"/>
      <polyline points={@line}/>
    </svg>
  </div>
}
