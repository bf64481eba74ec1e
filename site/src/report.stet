// What the measurements come to: a verdict on the board, and a row for each trace.
import fields
import icons { Icon }
import extra/data_table
import ./scope { Scope }
import ./tuning
import ./words

pub view Verdict() {
  timing = tuning.measured
  verdict = tuning.reviewed.verdict()
  is_done = verdict == :together and not tuning.is_waiting

  <section
    class="verdict"
    class.done={is_done}
    class.waiting={tuning.is_waiting}
    aria-label="Verdict"
  >
    <h2 aria-live="polite">
      if tuning.is_waiting {
        <Icon name={icons.hourglass}/>"Finding room for the meanders…"
      } else {
        <Icon name={if is_done { icons.circle_check } else { icons.triangle_alert }}/>
        {verdict.heading}
      }
    </h2>
    <dl>
      <div><dt>"First to last"</dt><dd class="skew">{words.time(timing.skew())}</dd></div>
      <div><dt>"Without meanders"</dt><dd>{words.time(timing.routed_skew())}</dd></div>
    </dl>
    <Scope/>
  </section>
}

// This goes last in its column, so that the controls don't jump about as it grows.
pub view Findings() {
  <section aria-label="Findings">
    <h2>"Findings"</h2>
    <ul class="findings">
      for index, finding in tuning.reviewed.findings() key index {
        match finding {
          :too_close(sentence) => <li class="too-close">{sentence}</li>
          :short(name, missing) => if tuning.is_waiting {
            <li>"{name} is {words.length(missing)} short, until its meanders are ready."</li>
          } else if tuning.has_meanders {
            <li>"{name} has no room for its last {words.length(missing)}."</li>
          } else {
            <li>"{name} is {words.length(missing)} short, with meanders off."</li>
          }
          :all_well => <li>"Every trace is as long as the longest, and keeps the clearance."</li>
        }
      }
    </ul>
  </section>
}

// Lengths are in nanometers.
data Row {
  index: Int,
  name: Text,
  routed: Int,
  added: Int,
  folds: Int,
  length: Int,
  early: F64,
  missing: Int,
}

Row is fields.Fields

live rows = List.filled_by(tuning.measured.readings.size, index => {
  reading = tuning.measured.readings[index]
  Row {
    index,
    name: reading.name,
    routed: reading.routed,
    added: reading.added(),
    folds: reading.folds,
    length: reading.length,
    early: tuning.measured.picoseconds(reading.missing),
    missing: reading.missing,
  }
})

pub view Lengths() {
  live columns = [
    data_table.column("name", "Trace"),
    data_table.column("routed", "Routed", numeric: true),
    data_table.column("added", "Added", numeric: true),
    data_table.column("folds", "Folds", numeric: true),
    data_table.column("length", "Total", numeric: true),
    data_table.column("early", "Early by", numeric: true),
    data_table.column("missing", "Result"),
  ]
  live table = data_table.table(@rows, row => row.name, @columns)

  <data_table.Table table={@table} label="Trace lengths" class="lengths pin-first" cards={false}>
    view cell(row, field) {
      match field {
        "name" => <strong>{row.name}</strong>
        "routed" => "{words.length(row.routed)}"
        "added" => "{words.length(row.added)}"
        "folds" => "{row.folds}"
        "length" => "{words.length(row.length)}"
        "early" => "{words.time(row.early)}"
        else => <Outcome index={row.index}/>
      }
    }
  </data_table.Table>
}

view Outcome(index: Int) {
  reading = tuning.measured.readings.get(index) else return

  if tuning.measured.pace_setter() == index {
    <span class="status">"Longest"</span>
  } else if reading.has_caught_up() {
    <span class="status success">"Matched"</span>
  } else if tuning.is_waiting {
    <span class="status">"Waiting"</span>
  } else if tuning.measured.is_in_time(reading) {
    <span class="status warning">"{words.length(reading.missing)} short, but in time"</span>
  } else {
    <span class="status danger">"{words.length(reading.missing)} short"</span>
  }
}
