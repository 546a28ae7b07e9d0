import icons { Icon }
import json
import uploads
import widgets/dialog
import widgets/menus
import widgets/toasts
import ../rules/plan { Plan }
import ../rules/sample
import ../rules/schedule { Schedule }
import ../state/planner
import ../state/selection
import ./export { download }

pub view PlanMenu() {
  var is_opening = false

  <menus.Menu class="ghost">
    view label() { "Plan" <Icon name={icons.chevron_down}/> }
    <menus.MenuItem on.click={download("lunar-plan.json", json.encode(planner.settled))}>
      "Save to a file"
    </menus.MenuItem>
    <menus.MenuItem on.click={@is_opening = true}>"Open a file…"</menus.MenuItem>
    <menus.MenuItem on.click={load(Plan { ..planner.settled, schedule: Schedule() })}>
      "Clear the timeline"
    </menus.MenuItem>
    <menus.MenuItem on.click={load(sample.plan())}>"Load the sample"</menus.MenuItem>
  </menus.Menu>
  if @is_opening { <OpenDialog on.close={@is_opening = false}/> }
}

view OpenDialog(on.close) {
  var has_failed = false

  action open(file: File) {
    restart if running

    text = await Files.read_text(file)

    // A misspelled field would otherwise be skipped, and a limit would quietly take its default.
    plan = json.decode_strict<Plan>(text else "") catch _ {
      @has_failed = true
      return
    }

    load(plan)
    await on.close()
  }

  <dialog.Dialog aria-label="Open a plan" on.close={on.close()}>
    <h2>"Open a plan"</h2>
    <uploads.DropZone class="empty" on.files={for file in value { open(file) }}>
      <p>"Drop a saved plan here."</p>
      <uploads.FileButton
        accept=".json"
        multiple={false}
        on.files={for file in value { open(file) }}
      >
        "Choose a file"
      </uploads.FileButton>
    </uploads.DropZone>
    if @has_failed {
      <p class="bad" role="alert">
        "That isn't a plan that this page saved, so nothing was changed."
      </p>
    }
    <footer><button on.click={on.close()}>"Cancel"</button></footer>
  </dialog.Dialog>
}

fn load(plan: Plan) {
  if plan != planner.settled { toasts.show("Undo brings back the plan that you had.") }
  selection.clear()
  planner.change(plan)
}
