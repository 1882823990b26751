// The hits that every weapon needs against every creature, with those that have changed marked.
import extra/data_table
import ../../share/changes { Change }
import ../../share/combat { Outcome, outcome, shift }
import ./entry_table { EntryRow, EntrySearch, is_long }

pub view MatchupGrid(lineup: [Change]) {
  live in_game = lineup.filter(change => change.after is not none)
  live weapons = @in_game.filter(change => change.kind() is :weapon).map(change => EntryRow(change))
  live creatures = @in_game.filter(change => change.kind() is :creature)
  live by_id = Map.of(@creatures, creature => (creature.id, creature))
  live columns = [data_table.column("name", "Weapon")] + @creatures.map(creature => {
    data_table.column(creature.id, creature.name(), numeric: true, has_data: false)
  })

  live table = data_table.table(@weapons, row => row.change.id, @columns, default_sort: "name")

  <div class="stack matchup-grid">
    <p class="muted">"Whole hits to win. Armor comes off every hit."</p>
    <EntrySearch table={@table} label="Search weapons"/>
    <data_table.Table
      table={@table}
      label="Hits to win"
      empty="No weapons yet."
      cards={false}
      class="pin-first"
    >
      view cell(row, field) {
        if @by_id.get(field) is some(creature) {
          <Hits own={row.change} opponent={creature}/>
        } else {
          <div class="name">{row.name}</div>
        }
      }
    </data_table.Table>
    if is_long(@weapons.size) { <data_table.Footer table={@table}/> }
  </div>
}

fn count_text(result: Outcome) -> Text {
  if result is :hits(count) { count.with_commas() } else { "never" }
}

pub view Hits(own: Change, opponent: Change) {
  live before = outcome(own.before, opponent.before)
  live after = outcome(own.after, opponent.after)
  live moved = shift(@before, @after)

  if @moved is :easier | :harder {
    <mark class="shift-{@moved.name}">"{count_text(@before)} → " <b>{count_text(@after)}</b></mark>
  } else {
    <span class.muted={@after is :cannot_win}>{count_text(@after)}</span>
  }
}
