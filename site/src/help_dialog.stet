import widgets/dialog
import ./commands

pub view HelpDialog(on.close) {
  <dialog.Dialog class="help" aria-label="How it works" on.close={on.close()}>
    <h2>"Why traces wiggle"</h2>
    <p>
      "A signal takes about six trillionths of a second, or 6 ps, to go along a millimeter of copper. "
      "A chip reads all the bits of a bus at one instant, so they have to arrive together. "
      "Nothing can hurry the longest trace, so the others are folded until they're just as long."
    </p>
    <h3>"On the board"</h3>
    <ul>
      <li>
        "Drag a bend to move it. It settles on level, upright and 45° lines, unless you hold Alt."
      </li>
      <li>
        "Pull a trace anywhere else to make a new bend, and double-click a bend to remove it."
      </li>
      <li>
        "The dark margin round everything is the clearance. A route that enters it turns red."
      </li>
      <li>
        "Tab goes to each trace and bend. Arrows move a bend by 0.1 mm, or 1 mm with Shift. Enter adds a bend, and Delete removes it."
      </li>
    </ul>
    <commands.Keys/>
    <h3>"The limits"</h3>
    <ul>
      <li><b>"Clearance"</b> " is the least space between a trace and anything else."</li>
      <li><b>"Fold spacing"</b> " is the space between one leg of a meander and the next."</li>
      <li><b>"Highest fold"</b> " is how far a fold may stand out from its trace."</li>
      <li><b>"Tolerance"</b> " is how long before the last signal the others may arrive."</li>
      <li><b>"Signal delay"</b> " is about 6 ps/mm on the surface of a board, and 7 inside it."</li>
    </ul>
    <footer><button class="primary" on.click={on.close()}>"Close"</button></footer>
  </dialog.Dialog>
}
