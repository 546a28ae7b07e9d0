import icons { Icon }
import ../rules/clip { Clip, Target }
import ../rules/clock
import ../rules/mission { Bearing }
import ../rules/moon { Crater }
import ../rules/recorder { Batch }
import ../state/planner
import ../state/selection
import ./checks { Findings }

pub view ClipDetails(clip: Clip) {
  crater: Crater? = if clip.target is :crater(it) { it } else { none }

  <header class="row">
    <h2>{clip.title()}</h2>
    <button class="ghost small end" on.click={selection.delete_clip()}>
      <Icon name={icons.trash_2}/>"Delete"
    </button>
  </header>
  <div class="fields">
    <label>
      "Target"
      <select value={crater} on.change={retarget(clip, value)}>
        <option value="">"Earth"</option>
        for choice in Crater.all { <option value={choice.name}>{choice.label}</option> }
      </select>
    </label>
    <label>
      "Roll {clip.roll}°"
      <input
        type="range"
        aria-label="Roll"
        min="-180"
        max="180"
        value={clip.roll}
        on.input={roll(clip, value)}
        on.change={planner.drop()}
        on.pointerup={planner.drop()}
      />
    </label>
    <Times clip={clip}/>
  </div>
  if crater is none { <Deliveries downlink={clip}/> } else { <Pictures clip={clip}/> }
  <Findings findings={planner.review.findings.filter(finding => finding.concerns(clip))}/>
}

view Pictures(clip: Clip) {
  batch = planner.review.recorder.batch_of(clip.id) else Batch { clip }

  <label class="hint">
    <input
      type="checkbox"
      role="switch"
      checked={clip.is_urgent}
      on.change={planner.put(Clip { ..clip, is_urgent: checked })}
    />
    "Urgent: send these pictures first"
  </label>
  <dl class="amounts">
    <Amount label="Taken" mbit={batch.tally.taken}/>
    <Amount label="Lost" mbit={batch.tally.lost}/>
    <Amount label="Sent" mbit={batch.tally.sent}/>
    <Amount label="Left aboard" mbit={batch.tally.aboard}/>
    if batch.finished() is some(second) {
      <div><dt>"Sending finished"</dt><dd>{clock.show(second)}</dd></div>
    }
  </dl>
}

view Deliveries(downlink: Clip) {
  deliveries = planner.review.recorder.deliveries.filter(it => it.downlink == downlink.id)

  <p class="hint">
    if deliveries.is_empty() { "This downlink sends nothing." } else { "This downlink sends:" }
  </p>
  <dl class="amounts">
    for delivery in deliveries key delivery.source.id {
      source = delivery.source
      <Amount label="{source.target.label()}, {clock.show(source.start)}" mbit={delivery.mbit}/>
    }
  </dl>
}

view Amount(label: Str, mbit: Int) {
  <div><dt>{label}</dt><dd>"{mbit.with_commas()} Mbit"</dd></div>
}

view Times(clip: Clip) {
  // This is why an entry was turned down, and the clip as it was then.
  var refusal: (Text, Clip)? = none

  fn retime(start: Int?, length: Int) {
    @refusal = try_times(clip, start, length).map(why => (why, clip))
  }

  <label>
    "Start"
    <input
      value={clock.show(clip.start)}
      on.change={retime(clock.parse(value), clip.span().seconds())}
    />
  </label>
  <label>
    "Length (s)"
    <input type="number" value={clip.span().seconds()} on.change={retime(clip.start, value)}/>
  </label>
  if @refusal is some((why, refused)) and refused == clip { <p class="bad" role="alert">{why}</p> }
}

// Gives the clip its new times, or returns the reason why it can't have them.
fn try_times(clip: Clip, typed_start: Int?, length: Int) -> Text? {
  start = typed_start else return "Write the start as hours:minutes:seconds, such as 1:05:00."
  if length > planner.seconds - start {
    return "The timeline ends at {clock.show(planner.seconds)}."
  }

  moved = clip.with_times(start, start + length) else return "A clip lasts at least a second."
  if planner.put(moved) { none } else { "That would overlap another clip." }
}

fn retarget(clip: Clip, crater: Crater?) {
  target: Target = if crater is some(it) { :crater(it) } else { :earth }
  planner.put(Clip { ..clip, target, is_urgent: clip.has_urgent_pictures() and crater is not none })
}

// Sliding is a drag, so the pictures follow it and it's undone in one step.
fn roll(clip: Clip, degrees: Bearing) {
  if planner.grabbed is none { planner.grab(clip) }
  planner.drag_to(Clip { ..clip, roll: degrees })
}
