// A field for a measurement, which is taken when it's entered or left.
import ../rules/room { Limits }
import ../state

// `on.change` only hears lengths that are within the limits.
pub view LengthField(label: Str, length: Int, limits: Limits, hint: Str = "", on.change: Int) {
  var refused: Text? = none
  live units = state.saved_job.units

  task forget_refusal {
    restart on length
    @refused = none
  }

  fn enter(text: Str) {
    if @units.read_within(text, limits) is some(entered) {
      @refused = none
      on.change(entered)
    } else {
      @refused = text.trim()
    }
  }

  <label>
    {label}
    <span class="input">
      <input
        aria-label={label}
        inputmode={if @units == :metric { "decimal" } else { "text" }}
        autocomplete="off"
        value={@units.number(length)}
        on.change={enter(value)}
      />
      <span class="muted">{@units.symbol}</span>
    </span>
    if @refused is some(text) {
      <small class="danger" role="alert">
        if not text.is_empty() { "“{text}” won't do. " }
        "Enter {@units.number(limits.least)} to {@units.show(limits.most)}."
      </small>
    } else if not hint.is_empty() {
      <small>{hint}</small>
    }
  </label>
}
