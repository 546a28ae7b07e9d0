import icons { Icon }
import page
import ../drawing/labels
import ../rules/clip { Clip }
import ../rules/clock
import ../rules/openings
import ../rules/placing { Grip }
import ../rules/spans { Span }
import ../rules/turn { Turn }
import ../state/planner
import ../state/selection
import ./lanes { Bands, percent }

// These are in pixels. A press has to move a little to be a drag, so that a click changes nothing.
const drag_threshold = 4.0
const edge_width = 8.0

// How a clip is held. `from_x` is where the pointer went down.
data Hold { grip: Grip, from_x: F64, seconds_per_pixel: F64, has_moved: Bool = false }

pub view PointingLane() {
  live target = selection.clip?.target
  live passes = @target.map(it => openings.in_view(planner.world, it, planner.seconds)) else []

  <div class="lane pointing-lane">
    if planner.plan.schedule.clips.is_empty() { <p>"Add a crater or a downlink to begin."</p> }
    <Bands spans={@passes} kind="in-view" label="{@target?.label() else ""} in view"/>
    <Bands spans={planner.review.glare} kind="glare" label="Sun in the camera"/>

    // The blocks keep their settled order, since one that moved in the page would lose the pointer.
    for settled in planner.settled.schedule.clips {
      <ClipBlock clip={planner.plan.schedule.get(settled.id) else settled}/>
    }
    for turn in planner.flight.turns key turn.clip.id { <TurnBlock turn={turn}/> }
    short = planner.flight.turns.filter(turn => turn.missing > 0)
    rooms = labels.rooms(short.map(turn => turn.clip.start), planner.seconds)
    for i, turn in short key turn.clip.id { <ShortGap turn={turn} room={rooms[i]}/> }
  </div>
}

view ClipBlock(clip: Clip) {
  var hold: Hold? = none

  fn press(event: PointerEvent) {
    event.stop_propagation()
    if event.button != 0 { return }
    sheet = page.rect("#sheet") else return
    seconds_per_pixel = F64(planner.seconds) / sheet.width
    @hold = Hold { grip: grip_at(event), from_x: event.client_x, seconds_per_pixel }
    planner.grab(planner.settled.schedule.get(clip.id) else return)
  }

  fn move(event: PointerEvent) {
    grabbed = planner.grabbed else return
    held = @hold else return
    pixels = event.client_x - held.from_x
    if grabbed.id != clip.id or not (held.has_moved or pixels.abs() >= drag_threshold) { return }
    seconds = (pixels * held.seconds_per_pixel).round().to_int_clamped()
    planner.drag_to(
      placing.dragged(planner.settled.schedule, grabbed, held.grip, seconds, planner.seconds)
    )
    @hold = Hold { ..held, has_moved: true }
  }

  is_urgent = clip.has_urgent_pictures()

  <button
    class="plain clip"
    class.downlink={clip.target is :earth}
    class.urgent={is_urgent}
    style.left="{percent(clip.start)}%"
    style.width="{percent(clip.span().seconds())}%"
    aria-label="{clip.target.label()}, {clock.show_span(clip.span())}{if is_urgent { ", urgent" } else { "" }}"
    aria-pressed={selection.clip?.id == clip.id}
    on.pointerdown={press(event)}
    on.pointermove={move(event)}
    on.pointerup={
      @hold = none
      planner.drop()
    }
    on.pointercancel={
      @hold = none
      planner.cancel_drag()
    }
    on.click={selection.select_clip(clip)}
  >
    <strong>
      if is_urgent { <Icon name={icons.flag}/> } {clip.target.label()}
    </strong>
    <small class="whole"><span>"{clip.span().seconds()} s"</span></small>
  </button>
}

fn grip_at(event: PointerEvent) -> Grip {
  edge = min(edge_width, event.width / 4.0)
  if event.x < edge { :start } else if event.x > event.width - edge { :end } else { :whole }
}

view TurnBlock(turn: Turn) {
  <button
    class="plain turn"
    class.gentle={turn.clip.is_gentle}
    style.left="{percent(turn.start)}%"
    style.width="{percent(turn.span().seconds())}%"
    aria-label="{turn.title()}, {clock.show_span(turn.span())}{if turn.clip.is_gentle { ", gentle" } else { "" }}"
    aria-pressed={selection.turn?.clip.id == turn.clip.id}
    on.pointerdown={event.stop_propagation()}
    on.click={selection.select_turn(turn)}
  >
    <span class="whole">
      if turn.clip.detour is not none { <span>"◆ "</span> }
      <span>{planner.flight.show_degrees(turn)}</span>
    </span>
  </button>
}

// The label keeps to its `room`, which begins or ends where the missing seconds begin.
view ShortGap(turn: Turn, room: Span) {
  <div
    class="missing"
    style.--start="{percent(turn.clip.start)}%"
    style.width="{percent(turn.missing)}%"
  >
    <span
      class="whole"
      class.leftward={room.start < turn.clip.start}
      style.--room={percent(room.seconds())}
    >
      <span>"{turn.missing} s"</span><span>" missing"</span>
    </span>
  </div>
}
