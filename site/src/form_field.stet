import ./undo_keys

// A form's field for text. What it holds is unfinished typing, unless that's what it began with.
pub view FormField(edit text: Text, ...input) {
  var untouched = @text

  <input
    autocomplete="off"
    value={edit @text}
    on.keydown={
      if undo_keys.hear_in_field(event, copy @text, @untouched) is some(next) { @text = next }
    }
    ...
  />
}
