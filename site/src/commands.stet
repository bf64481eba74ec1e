// The things that both a button and a key can do.
import icons { Icon }
import widgets/shortcuts
import ./bench
import ./hand
import ./history
import ./keyboard

pub table Command | label: Str              | keys: Str {
  undo            | "Undo"                  | "mod+z"
  redo            | "Redo"                  | "mod+shift+z"
  start_over      | "Start this board over" | ""
  add_bend        | "Add a bend"            | ""
  remove_bend     | "Remove the bend"       | ""
  let_go          | "Abandon a drag"        | "escape"
}

live listed = Command.all.map(command => shortcuts.Command {
  id: command,
  label: command.label,
  keys: command.keys,
})

var listener = shortcuts.Listener()

pub fn press(event: KeyEvent) {
  command = @listener.press(event, @listed) else return
  if is_available(command) { run(command) }
}

fn is_available(command: Command) -> Bool {
  match command {
    :undo => history.can_undo
    :redo => history.can_redo
    :start_over => not bench.is_as_given
    :add_bend => hand.selection is not none
    :remove_bend => hand.selection?.bend is not none
    :let_go => true
  }
}

fn run(command: Command) {
  match command {
    :undo => bench.undo_step()
    :redo => bench.redo_step()
    :start_over => bench.start_over()
    :add_bend => keyboard.add_bend()
    :remove_bend => keyboard.remove_bend()
    :let_go => hand.empty()
  }
}

pub view Keys() {
  <shortcuts.Sheet commands={@listed}/>
}

pub view Tool(command: Command, icon: icons.Drawing) {
  <button
    class="ghost icon"
    aria-label={command.label}
    data-tip={command.label}
    disabled={not is_available(command)}
    on.click={run(command)}
  >
    <Icon name={icon}/>
  </button>
}
