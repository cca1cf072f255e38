// The words and colors for how far a specimen has got.
import ../../src/summaries { Stage, Summary }

pub table stage_label(stage: Stage, is_mine: Bool) -> Str {
  :under_way | _     => "Test under way"
  :allowed   | _     => "Test allowed"
  :new       | _     => "Not yet examined"
  :examining | _     => "Being examined"
  :asked     | true  => "Needs your answer"
  :asked     | false => "Waiting for owner"
  :reported  | _     => "Reported"
  :withdrawn | _     => "Withdrawn"
}

table tone(stage: Stage) -> Literal {
  :under_way or :allowed => "primary"
  :asked                 => "warning"
  :reported              => "success"
  else                   => ""
}

pub view StageBadge(stage: Stage, is_mine: Bool) {
  <span class="badge {tone(stage)}">{stage_label(stage, is_mine)}</span>
}

// The mineral that was reported, or else how many are still possible.
pub fn answer_so_far(summary: Summary) -> Text {
  summary.reported_as else "{summary.possible} of {summary.mineral_count} possible"
}
