// The weapons or the creatures with their numbers, before and after a patch.
import fields
import extra/data_table
import ../../share/changes { Change }
import ../../share/roster { Kind, Stat }
import ./matchup_list { EntryName }
import ./note_card { Number, VerdictBadge }

// A short table needs no search box, and no controls for pages.
pub fn is_long(rows: Int) -> Bool { rows > 10 }

// A table sorts by a row's fields, so each number has one.
pub data EntryRow { name: Text, damage: Int?, health: Int?, armor: Int?, change: Change }

pub EntryRow is fields.Fields

pub fn EntryRow.new(change: Change) -> EntryRow {
  entry = change.latest()
  EntryRow {
    name: change.name(),
    damage: entry?.number(:damage),
    health: entry?.number(:health),
    armor: entry?.number(:armor),
    change,
  }
}

fn columns_for(kind: Kind, has_actions: Bool) -> List<data_table.Column> {
  var columns = [data_table.column("name", kind.title, cell_class: "wrap")]
    + kind.stats().map(stat => { data_table.column(stat.name, stat.title, cell_class: "wrap") })

  if has_actions {
    columns.push(data_table.actions_column("Actions", width: 80))
  }

  columns
}

pub view EntryTable(
  lineup: [Change],
  kind: Kind,
  is_linked: Bool = false,
  has_actions: Bool = false,
  actions: view(Change),
) {
  live rows = lineup.filter(change => change.kind() == kind).map(change => EntryRow(change))
  live columns = columns_for(kind, has_actions)
  live table = data_table.table(@rows, row => row.change.id, @columns, default_sort: "name")

  <div class="stack entries entries-{kind.name}">
    <EntrySearch table={@table} label="Search {kind.name}s"/>
    <data_table.Table table={@table} label={kind.plural} empty="No {kind.name}s yet." cards={false}>
      // A table hands its own `cell` to two slots, and a build refuses that if it calls `actions`.
      view body() {
        <data_table.Rows table={@table}>
          view row(index, row) {
            <data_table.TableRow table={@table} index={index} row={row}>
              view cell(shown, field) {
                if field == "actions" {
                  actions(shown.change)
                } else {
                  <EntryCell change={shown.change} field={field} is_linked={is_linked}/>
                }
              }
            </data_table.TableRow>
          }
        </data_table.Rows>
      }
    </data_table.Table>
    if is_long(@rows.size) {
      <data_table.Footer table={@table} label="Pages of {kind.name}s"/>
    }
  </div>
}

// A table that has shrunk keeps its search box while that is hiding rows.
pub view EntrySearch(table: data_table.table<EntryRow>, label: Str) {
  if is_long(table.records.size) or not table.shown_query.search.is_empty() {
    <data_table.Search table={table} label={label}/>
  }
}

view EntryCell(change: Change, field: Str, is_linked: Bool) {
  if Stat.from_name(field) is some(stat) {
    <Number change={change} stat={stat}/>
  } else {
    <span class="entry-name">
      <EntryName id={change.id} name={change.name()} is_linked={is_linked}/>
      if change.is_edit() { " " <VerdictBadge change={change}/> }
    </span>
  }
}
