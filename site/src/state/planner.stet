import storage
import extra/undo as versions
import ../rules/clip { Clip }
import ../rules/flight { Flight }
import ../rules/plan { Plan }
import ../rules/review { Review }
import ../rules/sample
import ../rules/world { World }

// A clip that's being dragged, as it was when it was grabbed and as it is now.
data Drag { grabbed: Clip, moved: Clip }

live saved = storage.slot("plan", sample.plan(), on.outside_change: forget_edits())
var history = versions.History<Plan>.new()
var drag: Drag? = none

// A drag shows in `plan` as it goes, and becomes part of `settled` when it's let go.
pub live settled = @saved.value

pub live plan = if @drag is some(drag) {
  @settled.with_clip(drag.moved) else @settled
} else {
  @settled
}

pub live grabbed = @drag?.grabbed
pub live world = World(@settled.mission)
pub live flight = Flight(@plan)
pub live review = Review(@flight)

// The timeline keeps its length during a drag, so that nothing slides under the pointer.
pub live seconds = @settled.seconds()
pub live is_unreadable = @saved.is_unreadable
pub live can_undo = @history.can_undo()
pub live can_redo = @history.can_redo()

// Every change ends any drag, which could otherwise bring back a clip from before that change.
pub fn change(next: Plan) {
  @drag = none
  if next == @settled { return }
  @history.record(@settled)
  @saved.set(next)
}

// Returns false if there's no room for the clip.
pub fn put(clip: Clip) -> ignorable Bool {
  change(@settled.with_clip(clip) else return false)
  true
}

pub fn remove(id: Int) {
  var next = copy @settled
  next.schedule.remove(id)
  change(next)
}

pub fn undo() {
  @drag = none
  var earlier = copy @settled
  if @history.undo(edit earlier) { @saved.set(earlier) }
}

pub fn redo() {
  @drag = none
  var later = copy @settled
  if @history.redo(edit later) { @saved.set(later) }
}

pub fn grab(clip: Clip) { @drag = Drag { grabbed: clip, moved: clip } }
pub fn cancel_drag() { @drag = none }

pub fn drag_to(moved: Clip) {
  if edit @drag is some(drag) { drag.moved = moved }
}

pub fn drop() {
  if @drag is some(drag) { put(drag.moved) }
}

// Undo would otherwise erase what was done in another tab.
fn forget_edits() {
  @drag = none
  @history.clear()
}
