import ../rules/clip { Clip }
import ../rules/findings { Finding }
import ../rules/flight { Step }
import ../rules/spans { Span }
import ../rules/turn { Turn }
import ./planner
import ./playback

// A turn is known by the id of the clip that it leads to.
type Choice = nothing | clip(Int) | turn(Int)

pub table Tab | label: Str {
  checks      | "Checks"
  details     | "Details"
  mission     | "Mission"
}

var choice = Choice.nothing
pub var tab = Tab.checks

pub live clip: Clip? = if @choice is :clip(id) { planner.plan.schedule.get(id) } else { none }
pub live turn: Turn? = if @choice is :turn(id) { planner.flight.turn_into(id) } else { none }

pub fn open(tab: Tab) { @tab = tab }

pub fn clear() {
  @choice = :nothing
  if @tab is :details { @tab = :checks }
}

pub fn delete_clip() {
  planner.remove(@clip?.id else return)
  clear()
}

pub fn select_clip(clip: Clip) {
  (@choice, @tab) = (:clip(clip.id), :details)
  visit(clip.span())
}

pub fn select_turn(turn: Turn) {
  (@choice, @tab) = (:turn(turn.clip.id), :details)
  visit(turn.span())
}

// A fault's first second may only end badly, so this goes to the end of that second.
pub fn select_finding(finding: Finding) {
  if finding.step is some(step) { select_step(step) }
  playback.seek(finding.start + 1)
}

pub fn select_step(step: Step) {
  match step.activity {
    :hold => clear()
    :turn(turn) => select_turn(turn)
    :point(clip) => select_clip(clip)
  }

  visit(step.span)
}

// The pictures show the playhead's second, so it has to be inside what's selected.
fn visit(span: Span) {
  if not span.has(playback.second) { playback.seek((span.start + span.end) / 2) }
}
