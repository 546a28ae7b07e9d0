import icons { Icon }
import widgets/menus
import widgets/toasts
import ../rules/clip { Target }
import ../rules/moon { Crater }
import ../rules/openings
import ../state/planner
import ../state/playback
import ../state/selection

pub view AddClip() {
  <div class="row">
    <menus.Menu popup_label="Craters" popup_class="crater-menu">
      view label() { <Icon name={icons.camera}/> "Add crater" }
      for crater in Crater.all.sorted_by(it => (not is_worth_imaging(it), -peak(it))) {
        <menus.MenuItem on.click={add(:crater(crater))}>
          "{crater.label} " <small class.good={is_worth_imaging(crater)}>{prospect(crater)}</small>
        </menus.MenuItem>
      }
    </menus.Menu>
    <button on.click={add(:earth)}><Icon name={icons.satellite_dish}/>"Add downlink"</button>
  </div>
}

fn peak(crater: Crater) -> Int {
  planner.world.orbit.highest_elevation(crater.position()).ceil().to_int_clamped()
}

fn is_high_enough(crater: Crater) -> Bool { peak(crater) > planner.world.mission.least_elevation }

fn is_worth_imaging(crater: Crater) -> Bool {
  is_high_enough(crater) and planner.world.is_sunlit(crater)
}

fn prospect(crater: Crater) -> Text {
  if peak(crater) <= 0 { return "never in view" }
  if not is_high_enough(crater) { return "too low, {peak(crater)}° pass" }
  if planner.world.is_sunlit(crater) { "sunlit, {peak(crater)}° pass" } else { "in darkness" }
}

fn add(target: Target) {
  (plan, now) = (planner.settled, playback.second)
  in_view = openings.next(plan, target, now)
  clip = (if in_view is none { openings.anywhere(plan, target, now) } else { in_view })
    else return toasts.show("The timeline is full. Trim a clip, or add an orbit.", kind: :warning)

  if in_view is none {
    why = if openings.free_in_view(plan, target).is_empty() {
      "No free stretch has {target.label()} in view"
    } else {
      "{target.label()} is in view in free time, but the turns don't fit"
    }

    toasts.show("{why}, so its clip is by the playhead.", kind: :warning)
  }

  planner.put(clip)
  selection.select_clip(clip)
}
