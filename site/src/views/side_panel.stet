import widgets/tabs
import ../state/planner
import ../state/selection { Tab }
import ./checks { Checks }
import ./clip_details { ClipDetails }
import ./mission_form { MissionForm }
import ./turn_details { TurnDetails }

pub view SidePanel() {
  <aside>
    <tabs.Tabs
      id="side"
      aria-label="Panels"
      items={Tab.all}
      selected={selection.tab}
      on.select={selection.open(value)}
    >
      view label(tab) {
        {tab.label}
        if tab is :checks and not planner.review.findings.is_empty() {
          " " <span class="badge danger">{planner.review.findings.size}</span>
        }
      }
    </tabs.Tabs>
    <tabs.Panel id="side" class="panel">
      match selection.tab {
        :checks => <Checks/>
        :details => <Details/>
        :mission => <MissionForm/>
      }
    </tabs.Panel>
  </aside>
}

view Details() {
  if selection.clip is some(clip) {
    <ClipDetails key={clip.id} clip={clip}/>
  } else if selection.turn is some(turn) {
    <TurnDetails key={turn.clip.id} turn={turn}/>
  } else {
    <p class="hint">
      "Select a clip or a turn on the timeline. Drag a clip to move it, or its edge to trim it."
    </p>
  }
}
