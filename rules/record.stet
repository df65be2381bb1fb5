// What the volume keeps about each file, and what may be done to a file at each stage.

import ../problem { Problem }

pub type Stage = draft | append_only

pub data Record { size: Size = 0, stage: Stage = :draft }

// Every route to altering a file, or losing it.
pub type Alteration =
  | write_within  // at any offset but the end
  | write_at_end
  | resize
  | rename_over
  | remove_spare_name
  | remove_last_name

pub table refusal(stage: Stage, alteration: Alteration) -> Problem? {
  :draft       | _                  => none
  _            | :remove_spare_name => none
  :append_only | :write_at_end      => none
  :append_only | _                  => :append_only
}
