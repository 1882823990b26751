// What the server and the page both know about a sheet.
import ./roster { Stat }

// In the order of a download. A header has each one's name.
pub table Column | title: Str {
  kind           | "Kind"
  name           | "Name"
  damage         | "Damage"
  health         | "Health"
  armor          | "Armor"
  retire         | "Retire"
  reason         | "Reason"
  ref            | "Ref"
}

pub table Column.stat(self) -> Stat? {
  :damage => :damage
  :health => :health
  :armor  => :armor
  else    => none
}
