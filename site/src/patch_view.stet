// The parts of a patch's notes. A preview draws the same ones that players get.
import widgets/tabs
import ../../share/combat { Shift, shift }
import ../../share/notes { Note }
import ../../share/roster { Kind }
import ../../src/patch_notes { PatchNotes }
import ./entry_table { EntryTable }
import ./following { ForYou }
import ./matchup_grid { MatchupGrid }
import ./note_card { NoteCard }

pub view PatchHeading(patch: PatchNotes, eyebrow: Str, children: view()) {
  <div class="stack">
    <div>
      <p class="eyebrow">{eyebrow}</p>
      <h1 class="headline">{patch.heading.title}</h1>
      children()
    </div>
    if not patch.heading.summary.is_blank() { <p class="prose">{patch.heading.summary}</p> }
  </div>
}

// A matchup that both sides caused is in two notes, so only the weapon's counts it.
fn count_moved(notes: [Note], way: Shift) -> Int {
  notes.sum(note => note.matchups.count(it => {
    shift(it.before, it.after) == way and (it.cause is :own_edit or note.change.kind() is :weapon)
  }))
}

pub view Totals(notes: [Note]) {
  <dl class="stats totals">
    <div><dt>"Edits"</dt><dd>{notes.size.with_commas()}</dd></div>
    <Total label="Harder fights" count={count_moved(notes, :harder)} class="shift-harder"/>
    <Total label="Easier fights" count={count_moved(notes, :easier)} class="shift-easier"/>
    <Total label="New fights" count={count_moved(notes, :begins)}/>
  </dl>
}

view Total(label: Str, count: Int, ...div) {
  <div ...><dt>{label}</dt><dd class.some={count > 0}>{count.with_commas()}</dd></div>
}

pub view NoteList(patch: PatchNotes, is_linked: Bool = false) {
  <div class="stack spaced">
    if patch.notes.is_empty() { <p class="empty">"No number or matchup is different."</p> }
    for kind in Kind.all {
      of_kind = patch.notes.filter(note => note.change.kind() == kind)
      if of_kind.is_empty() { continue }
      <div class="stack">
        <h2>{kind.plural}</h2>
        for note in of_kind key note.change.id {
          <NoteCard
            change={note.change}
            matchups={note.matchups}
            reason={patch.reasons.get(note.change.id)}
            is_linked={is_linked}
          />
        }
      </div>
    }
  </div>
}

pub table Part | title: Str {
  notes        | "Changes"
  yours        | "For you"
  matchups     | "Matchups"
  numbers      | "All numbers"
}

pub view PatchParts(patch: PatchNotes, edit part: Part, is_released: Bool = false) {
  <tabs.Tabs
    id="parts"
    aria-label="Show"
    items={Part.all.filter(it => is_released or it is not :yours)}
    selected={@part}
    on.select={@part = value}
  >
    view label(item) { {item.title} }
  </tabs.Tabs>
  <tabs.Panel id="parts">
    match @part {
      // A list that was opened is short again when the next patch takes this one's place.
      :notes => <NoteList key={patch.number} patch={patch} is_linked={is_released}/>
      :yours => <ForYou key={patch.number} patch={patch}/>
      :matchups => <MatchupGrid lineup={patch.lineup}/>
      :numbers => <div class="stack spaced">
        for kind in Kind.all {
          <EntryTable lineup={patch.lineup} kind={kind} is_linked={is_released}/>
        }
      </div>
    }
  </tabs.Panel>
}

pub view Overtaken(names: [Text]) {
  if not names.is_empty() {
    <p class="alert warning">
      "Another patch has changed {names.join(", ")} since this draft's edit. The notes start from the live numbers, so check that the edit still makes sense."
    </p>
  }
}
