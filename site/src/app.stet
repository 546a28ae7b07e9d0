import icons { Icon }
import widgets/toasts
import widgets/tooltips
import ./state/planner
import ./views/commands
import ./views/export { Export }
import ./views/globe { Globe }
import ./views/help { Help }
import ./views/icon_button { IconButton }
import ./views/plan_menu { PlanMenu }
import ./views/side_panel { SidePanel }
import ./views/sky_map { SkyMap }
import ./views/timeline { Timeline }
import ./views/totals { Totals }

task report_unreadable_plan {
  run while planner.is_unreadable

  toasts.show(
    "The plan in this browser couldn't be read, so this is the sample.",
    kind: :error,
    duration: 0s,
  )
}

view Page() {
  <main class="dark desk" on.keydown={commands.press(event)}>
    <header>
      <h1><Icon name={icons.satellite}/>"Lunar Orbiter " <span>"Pointing Timeline"</span></h1>
      <Totals/>
      <div class="row">
        <IconButton
          icon={icons.undo_2}
          label="Undo"
          disabled={not planner.can_undo}
          on.click={planner.undo()}
        />
        <IconButton
          icon={icons.redo_2}
          label="Redo"
          disabled={not planner.can_redo}
          on.click={planner.redo()}
        />
        <Help/>
        <PlanMenu/>
        <Export/>
      </div>
    </header>
    <Globe/>
    <SkyMap/>
    <Timeline/>
    <SidePanel/>
    <toasts.ToastList/>
    <tooltips.Tooltips/>
  </main>
}
