// A box for a name or a length. What's typed in it is taken when it's entered or left.
import ../entry
import ../presses
import ../typing { Field }

// `kept` is what the job has for this field.
pub view TextBox(field: Field, kept: Str, ...input) {
  <input
    value={typing.text_in(field) else kept}
    on.input={entry.type_in(field, value)}
    on.keydown.enter={entry.enter()}
    on.blur={presses.leave_field()}
    ...
  />
}
