// How a commission's progress is put into words.
import ../../share/stages { Stage }
import ../../src/commissions { Phase, Summary }

pub fn phase_title(phase: Phase) -> Text {
  match phase {
    :requested => "New order"
    :drawing(stage) => "{stage.title} in progress"
    :reviewing(stage) => "{stage.title} to approve"
    :complete => "Complete"
    :declined => "Declined"
    :canceled => "Canceled"
  }
}

pub view PhaseBadge(phase: Phase) {
  <span
    class="badge phase"
    class.primary={phase is :drawing(_)}
    class.warning={phase is :requested | :reviewing(_)}
    class.success={phase is :complete}
  >
    {phase_title(phase)}
  </span>
}

pub view ChangeBadge(summary: Summary) {
  match summary.change {
    some(:needs_answer) => <span class="badge danger">"Change requested"</span>
    some(:needs_new_quote) => <span class="badge warning">"New quote to confirm"</span>
    some(:needs_offer) => <span class="badge danger">"Waiting for an offer"</span>
    some(:has_offer) => <span class="badge warning">
      if summary.side is :client { "Waiting for you" } else { "Waiting for the client" }
    </span>
    none => {}
  }
}

pub table StageState | title: Str {
  approved           | "Approved"
  done               | "Done, to approve"
  never_approved     | "Done"
  drawing            | "In progress"
  waiting            | "Not started"
}

pub fn stage_state(summary: Summary, stage: Stage) -> StageState {
  if stage.is_among_first(summary.approved) { return :approved }
  if summary.phase == :reviewing(stage) { return :done }
  if stage.is_among_first(summary.finished) { return :never_approved }
  if summary.phase == :drawing(stage) { :drawing } else { :waiting }
}
