// The game's weapons and creatures as they're live, and a screen for each.
import fields
import extra/data_table
import ../../share/combat
import ../../share/roster { Entry, Kind }
import ../../src/entries { Episode, Opponent }
import ../../src/follows
import ../../src/patches
import ./entry_table { EntryTable, is_long }
import ./following { FollowButton }
import ./layout { Layout }
import ./matchup_grid { MatchupGrid }
import ./note_card { EditCard }
import ./wording { day_of }

view EntriesScreen() at "/entries" in Layout {
  live latest = await Server.patches.latest()
  live followed = await Server.follows.mine()
  live lineup = (@latest?.patch.lineup else []).filter(change => change.after is not none)

  <title>"Weapons and creatures"</title>
  <main class="flow">
    <hgroup>
      <h1>"Weapons and creatures"</h1>
      if @latest is some(released) {
        <p>"The live numbers, with what patch {released.patch.number} changed."</p>
      }
    </hgroup>
    <div class="columns side-by-side">
      for kind in Kind.all {
        <EntryTable
          lineup={@lineup}
          kind={kind}
          is_linked={true}
          has_actions={@followed is not none}
        >
          view actions(change) {
            <FollowButton
              id={change.id}
              name={change.name()}
              followed={@followed else []}
              is_compact={true}
            />
          }
        </EntryTable>
      }
    </div>
    <section><h2>"All matchups"</h2><MatchupGrid lineup={@lineup}/></section>
  </main>
}

view EntryScreen(id: Text) at "/entries/{id}" in Layout {
  live profile = await Server.entries.profile(id)
  live followed = await Server.follows.mine()
  live entry = @profile.entry

  <title>{@entry.name}</title>
  <main class="flow">
    <header>
      <div>
        <p class="eyebrow">
          {@entry.kind().title} if @profile.is_retired { " · retired" }
        </p>
        <h1 class="headline">{@entry.name}</h1>
      </div>
      if @followed is some(ids) and (ids.has(id) or not @profile.is_retired) {
        <FollowButton id={id} name={@entry.name} followed={ids} class="end"/>
      }
    </header>
    <div class="columns side-by-side">
      <div class="stack spaced">
        <dl class="stats">
          for stat in @entry.kind().stats() {
            number = @entry.number(stat) else continue
            <div><dt>{stat.title}</dt><dd>{number.with_commas()}</dd></div>
          }
        </dl>
        if not @profile.is_retired { <Fights entry={@entry} opponents={@profile.opponents}/> }
      </div>
      <div class="stack">
        <h2>"History"</h2>
        for episode in @profile.history { <EpisodeCard episode={episode}/> }
      </div>
    </div>
  </main>
}

view EpisodeCard(episode: Episode) {
  <EditCard
    change={episode.change}
    matchups={episode.matchups}
    reason={episode.reason}
    is_linked={true}
    aria-label="Patch {episode.number}"
  >
    <div>
      <h3><a class="quiet" href="/patches/{episode.number}">{episode.title}</a></h3>
      <small class="muted">"Patch {episode.number} · {day_of(episode.released_at)}"</small>
    </div>
  </EditCard>
}

// `hits` is none for a fight that can't be won, which sorts last.
data Fight { id: Text, name: Text, health: Int, per_hit: Int, hits: Int? }

Fight is fields.Fields

fn fight_with(own: Entry, opponent: Opponent) -> Fight? {
  (weapon, creature) = try combat.sides(own, opponent.entry)
  Fight {
    id: opponent.id,
    name: opponent.entry.name,
    health: creature.health,
    per_hit: combat.damage_per_hit(weapon, creature),
    hits: if combat.fight(weapon, creature) is :hits(count) { count } else { none },
  }
}

view Fights(entry: Entry, opponents: [Opponent]) {
  live fights =
    opponents.filter_map(opponent => fight_with(entry, opponent)).sorted_by(fight => fight.name)
  live columns = [
    data_table.column("name", "Against", cell_class: "wrap"),
    data_table.column("health", "Health", hidden: entry.kind() is :creature),
    data_table.column("per_hit", "Per hit"),
    data_table.column("hits", "Hits to win"),
  ]
  live table = data_table.table(@fights, fight => fight.id, @columns, default_sort: "hits")

  <div class="stack entries fights">
    <h2>"Matchups today"</h2>
    <data_table.Table
      table={@table}
      label="Matchups today"
      empty="There's nothing to fight yet."
      cards={false}
    >
      view cell(fight, field) {
        match field {
          "name" => <a class="quiet" href="/entries/{fight.id}">{fight.name}</a>
          "hits" => if fight.hits is some(count) { <b>{count.with_commas()}</b> } else { "never" }
          else => "{@table.cell_text(fight, field)}"
        }
      }
    </data_table.Table>
    if is_long(@fights.size) { <data_table.Footer table={@table}/> }
  </div>
}
