// The field for one length, with its label, its unit and any refusal.
import ../refusals
import ../rules/measure { Measure }
import ../state
import ./text_box { TextBox }
import ./words { ask_for }

pub view LengthField(measure: Measure, hint: Str = "") {
  // After Enter she's still in the field, so it's the page that moves to show her.
  fn reveal_refusal() {
    if refusals.of(measure) is some(refusal) { Window.scroll_into_view("refusal-{refusal.id}") }
  }

  job = state.current_job
  (units, refusal) = (job.units, refusals.of(measure))

  <label
    id={if refusal is some(it) { "refusal-{it.id}" } else { none }}
    on.keydown.enter={reveal_refusal()}
  >
    {measure.label()}
    <span class="input">
      <TextBox
        field={:length(measure)}
        kept={units.number(measure.length_in(job))}
        aria-label={measure.label()}
        inputmode={if units == :metric { "decimal" } else { "text" }}
        autocomplete="off"
      />
      <span class="muted">{units.symbol}</span>
    </span>
    if refusal?.text is some(text) {
      <small class="danger" role="alert">
        if not text.is_empty() { "“{text}” won't do. " }
        {ask_for(measure, job)}
      </small>
    } else if not hint.is_empty() {
      <small>{hint}</small>
    }
  </label>
}
