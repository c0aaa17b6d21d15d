// A field for a measurement, which is taken when it's entered or left.
import page
import ../rules/measure { Measure }
import ../state

pub view LengthField(measure: Measure, hint: Str = "") {
  var refused: Text? = none
  var shown_refusal: Text? = none
  var draft: Text? = none
  live units = state.saved_job.units
  live length = measure.length_in(state.current_job)
  live limits = measure.limits(state.current_job)

  task start_afresh {
    restart on @length
    (@refused, @draft) = (none, none)
  }

  // She may leave the field by pressing a button, which this message mustn't move until she lets
  // go.
  task show_refusal {
    restart on @refused
    while @shown_refusal != @refused and page.rect(":active") is not none { await sleep(50ms) }
    @shown_refusal = @refused
  }

  fn enter(text: Str) {
    @draft = none
    if @units.read_within(text, @limits) is some(entered) {
      @refused = none
      state.change(it => measure.set(edit it, entered))
    } else {
      @refused = text.trim()
    }
  }

  // A browser reports no change if she types just what was shown, but that may have been rounded.
  fn finish_typing() {
    if @draft.take() is some(text) { enter(text) }
  }

  <label>
    {measure.label()}
    <span class="input">
      <input
        aria-label={measure.label()}
        inputmode={if @units == :metric { "decimal" } else { "text" }}
        autocomplete="off"
        value={@draft else @units.number(@length)}
        on.input={@draft = value}
        on.change={enter(value)}
        on.keyup.enter={finish_typing()}
        on.blur={finish_typing()}
      />
      <span class="muted">{@units.symbol}</span>
    </span>
    if @shown_refusal is some(text) {
      <small class="danger" role="alert">
        if not text.is_empty() { "“{text}” won't do. " }
        "Enter {@units.number(@limits.least)} to {@units.show(@limits.most)}."
      </small>
    } else if not hint.is_empty() {
      <small>{hint}</small>
    }
  </label>
}
