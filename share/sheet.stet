// What the server and the page both know about a sheet.
import ./roster { Stat }

// In the order of a download. A header has each one's name.
pub table Column | title: Str {
  kind           | "Kind"
  name           | "Name"
  damage         | "Damage"
  health         | "Health"
  armor          | "Armor"
  retire         | "Retire"
  reason         | "Reason"
  ref            | "Ref"
}

pub table Column.stat(self) -> Stat? {
  :damage => :damage
  :health => :health
  :armor  => :armor
  else    => none
}

pub const most_bytes = 5_000_000
pub const too_large = "A sheet can be at most 5 MB."

// Something that stops an import. Rows are numbered as a spreadsheet does it.
pub data Problem { row: Int? = none, column: Column? = none, message: Text }
