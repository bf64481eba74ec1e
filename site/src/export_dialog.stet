// Shows the finished traces in a chosen format, to copy or download.
import browser
import icons { Icon }
import extra/code_view
import widgets/dialog
import widgets/tabs
import ./bench
import ./rules/formats { Format }
import ./tuning

pub view ExportDialog(on.close) {
  var format = Format.spreadsheet
  live text = if tuning.is_waiting {
    ""
  } else {
    formats.write(tuning.measured, bench.extent, @format)
  }

  live file_name = "{bench.original.name}.{@format.extension}"
  live short = tuning.measured.short_readings().map(reading => reading.name)

  <dialog.Dialog class="export" aria-label="Export" on.close={on.close()}>
    <h2>"Export as lines and arcs"</h2>
    if not tuning.found_clashes.is_empty() {
      <p class="alert danger">
        "Some of the routes break the clearance, and are exported as they are."
      </p>
    }
    if tuning.is_waiting {
      <p class="alert warning">"The meanders aren't ready yet."</p>
    } else if not @short.is_empty() {
      <p class="alert warning">"Still short: {@short.join(", ")}."</p>
    }
    <tabs.Tabs
      id="formats"
      aria-label="Formats"
      items={Format.all}
      selected={@format}
      on.select={@format = value}
    >
      view label(choice) { {choice.label} }
    </tabs.Tabs>
    <tabs.Panel id="formats">
      <p class="muted">{@format.description}</p>
      <code_view.Code text={@text} title={@file_name}/>
    </tabs.Panel>
    <footer>
      <button on.click={on.close()}>"Close"</button>
      <button
        class="primary"
        disabled={tuning.is_waiting}
        on.click={Files.download(File([@text], @file_name))}
      >
        <Icon name={icons.download}/>"Download"
      </button>
    </footer>
  </dialog.Dialog>
}
