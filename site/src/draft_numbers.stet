// A draft's weapons or creatures, with a designer's buttons to add, edit and undo.
import calls
import icons { Icon }
import widgets/dialog
import ../../share/roster { Kind }
import ../../src/drafts { OpenDraft }
import ../../src/edits { DraftEntry }
import ./entry_table { EntryTable }
import ./plan_dialogs { AddDialog, EditDialog }

pub view DraftNumbers(draft: OpenDraft, kind: Kind, may_edit: Bool) {
  live draft_id = draft.version.id
  live lineup = draft.patch.lineup
  live entries = Map.of(draft.entries, entry => (entry.id, entry))
  var is_adding = false

  // This is kept here and not in a row, since an edit can move its row to another page.
  var edited_id = ""

  <div class="stack">
    <div class="row">
      <h2>{kind.plural}</h2>
      if may_edit {
        <button class="small end" on.click={@is_adding = true}>
          <Icon name={icons.plus}/>
          "Add a {kind.name}"
        </button>
      }
    </div>
    <EntryTable lineup={@lineup} kind={kind} has_actions={may_edit}>
      view actions(change) {
        entry = @entries.get(change.id) else return
        if change.is_edit() { <UndoButton draft_id={@draft_id} entry={entry}/> }
        <button
          class="ghost icon small"
          aria-label="Edit {change.name()}"
          data-tip="Edit"
          on.click={@edited_id = change.id}
        >
          <Icon name={icons.pencil}/>
        </button>
      }
    </EntryTable>
    if @is_adding {
      <AddDialog draft_id={@draft_id} kind={kind} lineup={@lineup} on.close={@is_adding = false}/>
    }
    if @entries.get(@edited_id) is some(entry) {
      <EditDialog draft_id={@draft_id} shown={entry} lineup={@lineup} on.close={@edited_id = ""}/>
    }
  </div>
}

view UndoButton(draft_id: Text, entry: DraftEntry) {
  live decision = calls.deciding_on(entry)
  live name = entry.plan.entry.name

  action undo() {
    skip if running

    effect = if entry.current is none {
      "It will be taken out of this draft."
    } else {
      "It will go back to how it's live."
    }

    if await dialog.confirm("Undo the edit to {@name}?", detail: effect, accept: "Undo") {
      await Server.edits.undo(draft_id, @decision.seen)
    }
  }

  <button
    class="ghost icon small"
    aria-label="Undo the edit to {@name}"
    data-tip="Undo"
    on.click={undo()}
  >
    <Icon name={icons.undo_2}/>
  </button>
}
