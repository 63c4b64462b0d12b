// One line of a `<dl class="receipt">`.
pub view Line(label: Str, amount: Str, ...div) {<div ...><dt>"{label} "</dt><dd>{amount}</dd></div>}
