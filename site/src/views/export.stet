import browser
import icons { Icon }
import extra/data_table { column }
import widgets/dialog
import ../rules/clock
import ../rules/sequence
import ../state/planner

pub view Export() {
  var is_open = false

  <button class="primary" on.click={@is_open = true}><Icon name={icons.download}/>"Export"</button>
  if @is_open {
    <dialog.Dialog class="wide-dialog" aria-label="Pointing sequence" on.close={@is_open = false}>
      <h2>"Pointing sequence"</h2>
      if planner.review.has_serious_fault() {
        <p class="bad">
          "This sequence can't be flown safely as planned. Its file lists each finding."
        </p>
      } else {
        <p class="good">"The camera stays out of the Sun, and every turn fits its gap."</p>
      }
      pictures = planner.review.recorder.total()
      <p>
        "Of the {pictures.taken.with_commas()} Mbit taken, {pictures.lost.with_commas()} are lost "
        "and {pictures.aboard.with_commas()} are left aboard."
      </p>
      <Entries/>
      <p class="hint">
        "Both files give quaternions (w, x, y, z) from the craft's axes to the Moon's. "
        "The camera is along +z, and the antenna along +x."
      </p>
      <footer class="row">
        <button
          class="primary"
          autofocus
          on.click={download("pointing-sequence.csv", sequence.steps_csv(planner.flight))}
        >
          "Download sequence (CSV)"
        </button>
        <button on.click={download("attitudes.csv", sequence.attitudes_csv(planner.flight))}>
          "Download every second (CSV)"
        </button>
        <button class="ghost end" on.click={@is_open = false}>"Close"</button>
      </footer>
    </dialog.Dialog>
  }
}

pub fn download(name: Str, text: Str) { Files.download(File([text], name)) }

view Entries() {
  live entries = sequence.entries(planner.flight)
  live columns = [
    column("action", "Step", width: 170),
    column("start", "Start", width: 90),
    column("end", "End", width: 90),
    column("closest_to_sun", "Closest to Sun (°)", sortable: false, width: 140, numeric: true),
    column("contact_seconds", "Contact (s)", width: 110),
    column("findings", "Findings", width: 290, cell_class: "wrap"),
  ]
  live table = data_table.table(@entries, entry => "{entry.start}", @columns, is_paged: false)

  <data_table.Table table={@table} label="Steps" style.max-height="52vh">
    view cell(entry, field) {
      match field {
        "start" => "{clock.show(entry.start)}"
        "end" => "{clock.show(entry.end)}"
        "findings" => <span class="bad">{entry.findings}</span>
        else => "{@table.cell_text(entry, field)}"
      }
    }
  </data_table.Table>
}
