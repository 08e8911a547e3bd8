// How to use the page.
import widgets/dialog
import widgets/shortcuts
import ../state/commands

pub view Help() {
  <dialog.Dialog aria-label="How it works" on.close={commands.show_help(false)}>
    <div class="stack">
      <h2>"How it works"</h2>
      <p>
        <b>"Draw. "</b>
        "Double-click the paper for a state. Drag a state's knob to another state, or to the paper, "
        "for an arrow. Drag or use the arrow keys to move a state or a label. To edit one, "
        "double-click it or press Enter. To rename an event on all of its arrows, select one of "
        "them, or use the pencil over its column in Table."
      </p>
      <p>
        <b>"Check. "</b>
        "Problems lists the events that are missing or conflict. Look-alikes finds states to merge."
      </p>
      <p>
        <b>"Test. "</b>
        "The scripts travel every arrow that can be reached, and are rewritten as you draw. "
        "Thorough ones also try each ignored event, and catch an arrow that leads to the wrong state."
      </p>
      <shortcuts.Sheet commands={commands.all}/>
      <button on.click={commands.show_help(false)}>"Close"</button>
    </div>
  </dialog.Dialog>
}
