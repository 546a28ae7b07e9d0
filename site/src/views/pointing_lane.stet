import ../rules/clip { Clip }
import ../rules/clock
import ../rules/spans { Span }
import ../rules/turn { Turn }
import ../state/planner
import ./lanes { Bands, percent }

pub view PointingLane() {
  <div class="lane pointing-lane">
    for clip in planner.plan.schedule.clips { <ClipBlock clip={clip}/> }
    for turn in planner.flight.turns key turn.clip.id { <TurnBlock turn={turn}/> }
    <Bands spans={planner.review.glare} kind="glare" label="Sun in the camera"/>
  </div>
}

view ClipBlock(clip: Clip) {
  <button
    class="plain clip"
    class.downlink={clip.target is :earth}
    style.left="{percent(clip.start)}%"
    style.width="{percent(clip.span().seconds())}%"
    aria-label="{clip.target.label()}, {clock.show_span(clip.span())}"
  >
    <strong>{clip.target.label()}</strong>
    <small>"{clip.span().seconds()} s"</small>
  </button>
}

view TurnBlock(turn: Turn) {
  flown = Span { start: turn.start, end: min(turn.span().end, turn.clip.end) }

  <button
    class="plain turn"
    style.left="{percent(flown.start)}%"
    style.width="{percent(flown.seconds())}%"
    aria-label="Turn to {turn.clip.target.label()}, {clock.show_span(flown)}"
  ></button>
  if turn.missing > 0 {
    <div
      class="missing"
      style.left="{percent(turn.clip.start)}%"
      style.width="{percent(turn.missing)}%"
    >
      <span>"{turn.missing} s missing"</span>
    </div>
  }
}
