// The buttons that open a board from a text file, and save one as a text file.
import browser
import icons { Icon }
import uploads
import widgets/toasts
import ./bench
import ./rules/board_file

// She needs time to find the line that's named.
fn refuse(what: Str, why: Str) { toasts.show("{what} {why}", kind: :error, duration: 20s) }

action open(chosen: File) {
  queue if running

  claim never uses Storage except [bench.open]

  refused = "That file wasn't opened."
  text = await Files.read_text(chosen) else return refuse(refused, "It isn't plain text in UTF-8.")
  file = board_file.read(text) catch refusal { return refuse(refused, refusal.sentence()) }
  bench.open(file)
}

fn save() {
  text = board_file.save(bench.board, bench.original.task, bench.limits) catch refusal {
    return refuse("The board wasn't saved.", refusal.sentence())
  }

  Files.download(File([text], "{bench.original.name}.txt"))
}

pub view FileButtons() {
  <uploads.FileButton multiple={false} on.files={for file in value { open(file) }}>
    <Icon name={icons.folder_open}/>"Open a board"
  </uploads.FileButton>
  <button on.click={save()}><Icon name={icons.save}/>"Save this board"</button>
}
