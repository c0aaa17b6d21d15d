// The fields that she types in. What's typed is taken when it's entered or left (entry.stet).
import ../entry { Field }
import ../rules/measure { Measure }
import ../state

// `kept` is what the job has for this field.
pub view TextBox(field: Field, kept: Str, ...input) {
  <input
    value={entry.typed_in(field) else kept}
    on.input={entry.type_in(field, value)}
    on.keydown.enter={entry.enter()}
    on.blur={entry.leave()}
    ...
  />
}

pub view LengthField(measure: Measure, hint: Str = "") {
  task start_afresh {
    restart on measure.length_in(state.saved_job)
    _lasting = on_exit(() => entry.dismiss(measure))
    await until false
  }

  job = state.current_job
  (units, limits) = (job.units, measure.limits(job))

  <label>
    {measure.label()}
    <span class="input">
      <TextBox
        field={:length(measure)}
        kept={units.number(measure.length_in(job))}
        aria-label={measure.label()}
        inputmode={if units == :metric { "decimal" } else { "text" }}
        autocomplete="off"
      />
      <span class="muted">{units.symbol}</span>
    </span>
    if entry.refused_in(measure) is some(text) {
      <small class="danger" role="alert">
        if not text.is_empty() { "“{text}” won't do. " }
        "Enter {units.number(limits.least)} to {units.show(limits.most)}."
      </small>
    } else if not hint.is_empty() {
      <small>{hint}</small>
    }
  </label>
}
