import widgets/toasts
import ./bench
import ./board_view { BoardView }
import ./limits_panel { LimitsPanel }
import ./report { Lengths, Verdict }
import ./rules/exercises { Exercise }

view Page() {
  <div class="bench dark" on.keydown.escape={bench.let_go_of_everything()}>
    <header class="top">
      <hgroup>
        <h1>"Matching Trace Lengths"</h1>
        <p>"Drag the copper. Wiggles grow so that every signal arrives together."</p>
      </hgroup>
      <div class="segmented" role="group" aria-label="Boards">
        for exercise in Exercise.all {
          <button aria-pressed={exercise == bench.exercise} on.click={bench.choose(exercise)}>
            {exercise.title}
          </button>
        }
      </div>
    </header>
    <main>
      <section class="stage" aria-label="Board">
        <p class="brief">{bench.exercise.brief}</p>
        <BoardView/>
      </section>
      <aside>
        <Verdict/>
        <LimitsPanel/>
      </aside>
      <Lengths/>
    </main>
    <toasts.ToastList/>
  </div>
}
