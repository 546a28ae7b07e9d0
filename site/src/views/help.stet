import icons
import widgets/dialog
import widgets/shortcuts
import ./commands
import ./icon_button { IconButton }

pub view Help() {
  var is_open = false

  <IconButton icon={icons.circle_help} label="Help" on.click={@is_open = true}/>
  if @is_open {
    <dialog.Dialog class="wide-dialog" aria-label="Help" on.close={@is_open = false}>
      <div class="columns">
        <div class="stack wide">
          <h2>"How it works"</h2>
          <p>
            "A clip points the camera at a crater, or the antenna at Earth. Drag it to move it, or "
            "drag its edge to trim it. Drag anywhere else on the timeline to scrub."
          </p>
          <p>
            "After each clip, the craft turns to the next at its rate limit. If the gap is too "
            "short, the turn runs into that clip, and the missing seconds are hatched."
          </p>
          <p>
            "To spare the reaction wheels, select a turn and switch on Gentle. It then takes the "
            "same path at a steady rate that fills the gap, and its block is hollow. Any Sun on "
            "that path lasts longer. If the gap is too short, it still goes at the limit."
          </p>
          <p>
            "The round map is the whole sky, with the Sun in the middle. The camera has to stay out "
            "of the red circle. Select a turn and drag on the map to give it a detour."
          </p>
          <p>
            "Imaging fills the recorder, and what doesn't fit is lost. Once a downlink has locked "
            "on, it sends urgent pictures first, and then the oldest."
          </p>
          <p>"Drag the Moon to swing the view, or tab to it and use the arrow keys, + and -."</p>
          <p>
            "This is a sketch. The orbit is a circle, the Moon is a ball that doesn't spin, the Sun "
            "and Earth stay put, and the craft reaches its rate at once."
          </p>
        </div>
        <div class="stack"><h2>"Keys"</h2><shortcuts.Sheet commands={commands.all}/></div>
      </div>
      <footer><button on.click={@is_open = false}>"Close"</button></footer>
    </dialog.Dialog>
  }
}
