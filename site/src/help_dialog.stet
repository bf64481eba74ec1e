import extra/code_view
import widgets/dialog
import ./commands
import ./rules/board_file
import ./rules/limits { Setting }

pub const example = """
  # Two lines of an I2C bus
  board 40 22
  task Make SDA as long as SCL.
  limit clearance 0.25
  chip U1 3 10 4 10
  chip U2 37 10 4 10
  capacitor C1 20 7 6 3
  via 20 17 0.8
  pad SCL 6 7 2 0.8
  pad SCL 34 7 2 0.8
  pad SDA 6 13 2 0.8
  pad SDA 34 13 2 0.8
  trace SCL 6.5,7 11,7 14,3 26,3 29,7 33.5,7
  trace SDA 6.5,13 33.5,13
  """

pub view HelpDialog(on.close) {
  <dialog.Dialog class="help" aria-label="How it works" on.close={on.close()}>
    // The first button is a long way down, and giving that the focus would scroll to it.
    <h2 tabindex="-1" autofocus>"Why traces wiggle"</h2>
    <p>
      "A signal takes about six trillionths of a second, or 6 ps, to go along a millimeter of copper. "
      "A chip reads all the bits of a bus at one instant, so they have to arrive together. "
      "Nothing can hurry the longest trace, so the others are folded until they're just as long."
    </p>
    <h3>"On the board"</h3>
    <ul>
      <li>
        "Drag a bend to move it. It settles on a level, upright or 45° line from the bends or ends beside it, even if they're off the 0.1 mm grid. "
        "If there's no such line within 0.2 mm, or you hold Alt, it goes on the grid."
      </li>
      <li>
        "Pull a trace anywhere else to make a new bend, and double-click a bend to remove it."
      </li>
      <li>
        "Two fingers zoom and pan, wherever they land. The second abandons the first one's drag."
      </li>
      <li>
        "The dark margin round everything is the clearance. A route that enters it turns red."
      </li>
      <li>
        "A route may leave its own pad in any direction, and run along it. "
        "It turns red if it gets nearer again within the clearance, or winds about on the pad, since the pad would short that length out."
      </li>
      <li>
        "Tab goes to each trace and bend. Arrows move a bend by exactly 0.1 mm, or 1 mm with Shift, and stop at the board's edge. Enter adds a bend, and Delete removes it."
      </li>
      <li>"Undo keeps the last 1,000 steps."</li>
      <li>"Adding a bend never kinks a level, upright or 45° segment."</li>
      <li>
        "If finding room on your own board could take over a second, it's done in the background. You can go on working, and the meanders appear when it's done."
      </li>
    </ul>
    <commands.Keys/>
    <h3>"The limits"</h3>
    <ul>
      <li><b>"Clearance"</b> " is the least space between a trace and anything else."</li>
      <li><b>"Fold spacing"</b> " is the space between one leg of a meander and the next."</li>
      <li><b>"Highest fold"</b> " is how far a fold may stand out from its trace."</li>
      <li><b>"Tolerance"</b> " is how long before the last signal the others may arrive."</li>
      <li><b>"Signal delay"</b> " is about 6 ps/mm on the surface of a board, and 7 inside it."</li>
    </ul>
    <FileFormat/>
    <footer><button class="primary" on.click={on.close()}>"Close"</button></footer>
  </dialog.Dialog>
}

view FileFormat() {
  <h3>"A board of your own"</h3>
  <p>
    "“Open a board” reads a plain text file like this one, and shows it as “My board”. "
    "“Save this board” writes one, with your routes and limits but no meanders."
  </p>
  <code_view.Code text={example} title="example.txt"/>
  <p>
    "There's one item on each line, in any order, with spaces between its fields. "
    "Blank lines and lines that begin with # are skipped. "
    "Places are in mm from the top left corner, and X Y is a part's middle. "
    "Numbers have three decimals at most."
  </p>
  <ul>
    <li><code>"board WIDTH HEIGHT"</code> ", exactly once. Each side is 10 to 120 mm."</li>
    <li><code>"task TEXT"</code> ", once at most, and up to 120 characters."</li>
    <li>
      <code>"chip NAME X Y WIDTH HEIGHT"</code> ", and likewise " <code>"capacitor"</code> ", "
      <code>"crystal"</code> " and " <code>"coil"</code> "."
    </li>
    <li><code>"via X Y DIAMETER"</code> ", and likewise " <code>"hole"</code> "."</li>
    <li>
      <code>"pad TRACE X Y WIDTH HEIGHT"</code> ". Each trace has exactly two, which don't touch."
    </li>
    <li>
      <code>"trace NAME X,Y X,Y …"</code> " gives its start, up to 100 bends, and its end. "
      "One end is in each of its pads, or on the pad's edge. There are 2 to 16 traces."
    </li>
    <li>
      <code>"limit NAME NUMBER"</code>
      ", once at most for each of these. Any others stay as they are."
      <ul>
        for setting in Setting.all {
          <li>
            <code>{board_file.limit_name(setting)}</code>
            ", from {setting.least} to {setting.most} {setting.unit}"
          </li>
        }
      </ul>
    </li>
  </ul>
  <p>
    "The names of a row or column of pads keep those pads' order, each with a line to its trace. "
    "They keep off the routes and each other's lines where there's room."
  </p>
  <p>
    "A name is 1 to 12 of A–Z, a–z, 0–9, _, + and -, and begins with a letter. No two traces share one. "
    "There are 300 parts at most, counting pads, and no size is under 0.1 mm. "
    "Everything lies within the board, and parts may overlap. "
    "But if two traces' pads are closer than the clearance, both are marked and the board fails."
  </p>
}
