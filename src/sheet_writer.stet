// Writes a game's numbers as CSV, for a spreadsheet to open.
import csv
import ../share/changes
import ../share/plans { Plan }
import ../share/roster { Roster }
import ../share/sheet { Column, cell }
import ./edits
import ./patch_draft { PatchDraft }
import ./sheet_cells { Ref, parts }

pub fn of_patch(game: Roster) -> Text {
  written(changes.lineup(Map(), game).filter_map(it => (it.id, Plan { entry: try it.after })))
}

pub fn of_draft(draft: PatchDraft, current: Roster) -> Text {
  lineup = changes.lineup(current, draft.contents(current).roster)
  written(lineup.filter_map(it => (it.id, try edits.draft_entry(draft, current, it.id)?.plan)))
}

// Each plan comes with its entry's id.
fn written(plans: [(Text, Plan)]) -> Text {
  var out = csv.Writer.for_people(',', Column.all.map(sheet_cells.format_of))
  out.write_row(Column.all.map(column => Text(column.name)))
  for (id, plan) in plans {
    out.write_row(parts.map(column => cell(plan, column)) + [Ref(id, plan).text()])
  }

  // Without this byte-order mark, Excel garbles accents.
  "\u{feff}{out.take_text()}"
}
