// What the server and the page both know about a sheet.
import ./plans { Plan }
import ./roster { Stat }

// In the order of a download. A header has each one's name.
pub table Column | title: Str {
  kind           | "Kind"
  name           | "Name"
  damage         | "Damage"
  health         | "Health"
  armor          | "Armor"
  retire         | "Retire"
  reason         | "Reason"
  ref            | "Ref"
}

pub table Column.stat(self) -> Stat? {
  :damage => :damage
  :health => :health
  :armor  => :armor
  else    => none
}

// What a download has in that column.
pub fn cell(plan: Plan, column: Column) -> Text {
  match column {
    :kind => plan.entry.kind().name
    :name => plan.entry.name
    :retire => if plan.is_retired { "yes" } else { "no" }
    :reason => plan.reason
    else => if column.stat() is some(stat) and plan.entry.number(stat) is some(number) {
      "{number}"
    } else {
      ""
    }
  }
}

pub const most_bytes = 5_000_000
pub const too_large = "A sheet can be at most 5 MB."

// Something that stops an import. Rows are numbered as a spreadsheet does it.
pub data Problem { row: Int? = none, column: Column? = none, message: Text }

// What a row does to its entry. `before` is none for an add. `clashes` has the cells that are
// changed here, and have also changed in the app since the download. `kept` has those that only the
// app has changed.
pub data Effect {
  row: Int,
  before: Plan?,
  after: Plan,
  clashes: List<Column> = [],
  kept: List<Column> = [],
}

pub fn Effect.is_change(self) -> Bool { @before != @after }
