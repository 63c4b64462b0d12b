// The stages that every loop goes through, in the order that they're drawn.
pub table Stage | title: Str    | about: Str {
  sketch        | "Sketch"      | "Rough poses and layout"
  motion        | "Motion"      | "Timing and in-betweens"
  lines         | "Clean lines" | "Final line art"
  color         | "Color"       | "Color and finishing"
}

// Gives "clean lines".
pub fn Stage.in_a_sentence(self) -> Text { @title.lower_ascii() }

// A number of stages, counted from the first.
pub type StageCount = Int where 0 <= it <= 4

pub fn Stage.is_among_first(self, count: StageCount) -> Bool { Int(self) < count }

// Each stage is drawn over the ones before it, so it depends on whatever they settled.
pub fn Stage.builds_on(self, settled_at: Stage) -> Bool { Int(self) >= Int(settled_at) }
