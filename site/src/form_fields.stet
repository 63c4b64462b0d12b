// The fields that several forms share.

// An input and its label. If what's typed is refused, Stet puts the reason after the label, inside
// the div.
pub view Field(label: Str, ...input) {<div><label>{label} <input .../></label></div>}

pub view WordsField(...input) {
  <Field label="What would you like changed?" name="words" autocomplete="off" required .../>
}

pub view ReasonField(...textarea) {
  <div>
    <label>"Tell the animator more (optional)" <textarea name="reason" rows="2" .../></label>
  </div>
}
