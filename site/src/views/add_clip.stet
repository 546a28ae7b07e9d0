import icons { Icon }
import widgets/menus
import widgets/toasts
import ../rules/clip { Clip, Target }
import ../rules/moon { Crater }
import ../rules/openings
import ../state/planner
import ../state/playback
import ../state/selection

pub view AddClip() {
  <div class="row">
    <menus.Menu popup_label="Craters" popup_class="crater-menu">
      view label() { <Icon name={icons.camera}/> "Add crater" }
      for crater in Crater.all.sorted_by(it => (not is_worth_imaging(it), -peak(it))) {
        <menus.MenuItem on.click={add(:crater(crater))}>
          "{crater.label} " <small class.good={is_worth_imaging(crater)}>{prospect(crater)}</small>
        </menus.MenuItem>
      }
    </menus.Menu>
    <button on.click={add(:earth)}><Icon name={icons.satellite_dish}/>"Add downlink"</button>
  </div>
}

fn peak(crater: Crater) -> Int {
  planner.world.orbit.highest_elevation(crater.position()).ceil().to_int_clamped()
}

fn is_high_enough(crater: Crater) -> Bool { peak(crater) > planner.world.mission.least_elevation }

fn is_worth_imaging(crater: Crater) -> Bool {
  is_high_enough(crater) and planner.world.is_sunlit(crater)
}

fn prospect(crater: Crater) -> Text {
  if peak(crater) <= 0 { return "never in view" }
  if not is_high_enough(crater) { return "too low, {peak(crater)}° pass" }
  if planner.world.is_sunlit(crater) { "sunlit, {peak(crater)}° pass" } else { "in darkness" }
}

fn add(target: Target) {
  match openings.place(planner.settled, target, playback.second) {
    :found(clip) => put(clip)
    :out_of_view(clip) => put_by_playhead(clip, "No free stretch has {target.label()} in view")
    :no_time_to_turn(clip) =>
      put_by_playhead(clip, "{target.label()} is in view in free time, but the turns don't fit")
    :timeline_full =>
      toasts.show("The timeline is full. Trim a clip, or add an orbit.", kind: :warning)
  }
}

fn put_by_playhead(clip: Clip, why: Str) {
  toasts.show("{why}, so its clip is by the playhead.", kind: :warning)
  put(clip)
}

fn put(clip: Clip) {
  planner.put(clip)
  selection.select_clip(clip)
}
