import icons { Icon }
import extra/zoomable { Zoomable }
import widgets/toasts
import widgets/tooltips
import ./bench
import ./board_view { BoardView }
import ./commands
import ./export_dialog { ExportDialog }
import ./limits_panel { LimitsPanel }
import ./motion
import ./report { Findings, Lengths, Verdict }
import ./rules/exercises { Exercise }

view Page() {
  var is_exporting = false

  <div class="bench dark" on.keydown={commands.press(event)}>
    <header class="top">
      <hgroup>
        <h1>"Matching Trace Lengths"</h1>
        <p>"Drag the copper. Wiggles grow so that every signal arrives together."</p>
      </hgroup>
      <div class="segmented" role="group" aria-label="Boards">
        for exercise in Exercise.all {
          <button aria-pressed={exercise == bench.exercise} on.click={bench.choose(exercise)}>
            {exercise.title}
          </button>
        }
      </div>
      <button class="primary" on.click={@is_exporting = true}>
        <Icon name={icons.download}/>"Export"
      </button>
    </header>
    <main>
      <section class="stage" aria-label="Board">
        <div class="toolbar">
          <p class="brief">{bench.exercise.brief}</p>
          <label class="switch">
            <input
              type="checkbox"
              role="switch"
              checked={bench.has_meanders}
              on.change={bench.set_meanders(checked)}
            />
            "Meanders"
          </label>
          <button class="ghost" on.click={motion.race()}>
            <Icon name={icons.zap}/>"Send a signal"
          </button>
          <commands.Tool command={:add_bend} icon={icons.circle_plus}/>
          <commands.Tool command={:remove_bend} icon={icons.circle_minus}/>
          <commands.Tool command={:undo} icon={icons.undo_2}/>
          <commands.Tool command={:redo} icon={icons.redo_2}/>
          <commands.Tool command={:start_over} icon={icons.rotate_ccw}/>
        </div>
        <Zoomable key={bench.exercise} label="Board view" most={6.0}><BoardView/></Zoomable>
      </section>
      <aside>
        <Verdict/>
        <LimitsPanel/>
        <Findings/>
      </aside>
      <Lengths/>
    </main>
    if @is_exporting { <ExportDialog on.close={@is_exporting = false}/> }
    <toasts.ToastList/>
    <tooltips.Tooltips/>
  </div>
}
