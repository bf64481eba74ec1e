// The fields in which the trainee enters her limits.
import widgets/toasts
import ./bench
import ./rules/limits { Limits, Setting }

fn enter(setting: Setting, number: F64) {
  if bench.set_limit(setting, number) { return }
  toasts.show(
    "{setting.label} must be from {setting.least} to {setting.most} {setting.unit}.",
    kind: :error,
  )
}

pub view LimitsPanel() {
  <section aria-label="Limits">
    <header>
      <h2>"Limits"</h2>
      <button
        class="link small"
        disabled={bench.limits == Limits {}}
        on.click={bench.reset_limits()}
      >
        "Use the defaults"
      </button>
    </header>
    for setting in Setting.all { <Field setting={setting}/> }
    if bench.limits.fold_gap < bench.limits.clearance {
      <p class="muted">"Folds are spaced by the clearance, since that is wider."</p>
    }
  </section>
}

view Field(setting: Setting) {
  number = bench.limits.get(setting)

  <div class="field">
    <label for="limit-{setting.name}">{setting.label}</label>
    <input
      type="range"
      aria-label="{setting.label} slider"
      min={setting.least}
      max={setting.most}
      step={setting.step}
      value={number}
      on.input={enter(setting, value)}
    />
    <input
      id="limit-{setting.name}"
      inputmode="decimal"
      value={number}
      on.change={enter(setting, value)}
    />
    <small>{setting.unit}</small>
  </div>
}
