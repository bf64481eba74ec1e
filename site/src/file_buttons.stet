// The buttons that open a board from a text file, and save one as a text file.
import browser
import icons { Icon }
import widgets/toasts
import ./bench
import ./rules/board_file

// She needs time to find the line that's named.
fn refuse(what: Str, why: Str) { toasts.show("{what} {why}", kind: :error, duration: 20s) }

fn save() {
  text = board_file.save(bench.board, bench.exercise.brief, bench.limits) catch refusal {
    return refuse("The board wasn't saved.", refusal.sentence())
  }

  Files.download(File([text], "{bench.exercise.name}.txt"))
}

pub view FileButtons() {
  <button on.click={save()}><Icon name={icons.save}/>"Save this board"</button>
}
