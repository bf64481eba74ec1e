// The page as a whole. The rules are in rules/, and README.md has a map of the rest.
import icons { Icon }
import widgets/toasts
import widgets/tooltips
import ./bench
import ./board_view { BoardView }
import ./commands { Tool }
import ./export_dialog { ExportDialog }
import ./file_buttons { FileButtons }
import ./help_dialog { HelpDialog }
import ./keyboard
import ./limits_panel { LimitsPanel }
import ./motion
import ./report { Findings, Lengths, Verdict }
import ./rules/board_file
import ./tuning

// Only a file that has been read to its end can be opened, so a refused one changes nothing.
claim before bench.open(file) { board_file.read returned file }

type Popup = help | export

var popup: Popup? = none

fn press(event: KeyEvent) {
  keyboard.notice_tab(event)
  commands.press(event)
}

view Page() {
  <div class="bench dark" on.keydown={press(event)}>
    <Header/>
    <main>
      <section class="stage" aria-label="Board">
        <Toolbar/>
        <BoardView/>
        <p class="hint">
          "Drag a bend, or pull a trace to make one. Double-click a bend to remove it."
        </p>
      </section>
      <aside>
        <Verdict/>
        <LimitsPanel/>
        <Findings/>
      </aside>
      <Lengths/>
    </main>
    if @popup == :help { <HelpDialog on.close={@popup = none}/> }
    if @popup == :export { <ExportDialog on.close={@popup = none}/> }
    <toasts.ToastList/>
    <tooltips.Tooltips/>
  </div>
}

view Header() {
  <header class="top">
    <hgroup>
      <h1>"Matching Trace Lengths"</h1>
      <p>"Drag the copper. Wiggles grow so that every signal arrives together."</p>
    </hgroup>
    <div class="segmented" role="group" aria-label="Boards">
      for index, choice in bench.choices key index {
        <button aria-pressed={choice == bench.choice} on.click={bench.choose(choice)}>
          {choice.title()}
        </button>
      }
    </div>
    <FileButtons/>
    <button on.click={@popup = :help}><Icon name={icons.book_open}/>"How it works"</button>
    <button class="primary" on.click={@popup = :export}>
      <Icon name={icons.download}/>"Export"
    </button>
  </header>
}

view Toolbar() {
  <div class="toolbar">
    <p class="brief">{bench.original.task}</p>
    <label>
      <input
        type="checkbox"
        role="switch"
        checked={tuning.has_meanders}
        on.change={tuning.set_meanders(checked)}
      />
      "Meanders"
    </label>
    <button on.click={motion.race()}><Icon name={icons.zap}/>"Send a signal"</button>
    <div class="tools">
      <Tool command={:add_bend} icon={icons.diamond_plus}/>
      <Tool command={:remove_bend} icon={icons.diamond_minus}/>
      <Tool command={:undo} icon={icons.undo_2}/>
      <Tool command={:redo} icon={icons.redo_2}/>
      <Tool command={:start_over} icon={icons.rotate_ccw}/>
    </div>
  </div>
}
