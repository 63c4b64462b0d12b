// A heading, and a line under it that says how things stand.
pub view Notice(title: Str, text: Str) { <hgroup><h2>{title}</h2><p>{text}</p></hgroup> }
