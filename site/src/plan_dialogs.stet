// The forms that add an entry to a draft and edit one. Each shows what it would do as it's typed.
import editing { Draft }
import ../../share/changes { Change }
import ../../share/naming { Name }
import ../../share/notes
import ../../share/plans { Plan }
import ../../share/roster { Creature, Entry, Kind, Stats, Weapon }
import ../../src/edits { DraftEntry }
import ./form_dialog { FormDialog }
import ./layout { Field }
import ./matchup_list { Matchups }

// Keep `set` out of the preset's closure, where it can crash Stet 56 if the build cache is empty.
fn set_first_stats(edit stats: Draft<Stats>, kind: Kind) {
  match kind {
    :weapon => stats.set(:weapon(Weapon { damage: 10 }))
    :creature => stats.set(:creature(Creature { health: 20, armor: 0 }))
  }
}

pub view AddDialog(draft_id: Text, kind: Kind, lineup: [Change], on.close) {
  var plan = Draft<Plan>.blank().preset((edit new) => set_first_stats(edit new.entry.stats, kind))

  <FormDialog label="New {kind.name}" form_id="new-entry" on.close={on.close()}>
    <form
      id="new-entry"
      edits={edit @plan}
      key={kind}
      on.submit={
        await Server.edits.add(draft_id, form)
        on.close()
      }
    >
      <h2>"New {kind.name}"</h2>
      <PlanFields plan={edit @plan} current={none} lineup={lineup}/>
      <footer>
        <button type="button" on.click={on.close()}>"Cancel"</button>
        <button class="primary">"Add to draft"</button>
      </footer>
    </form>
  </FormDialog>
}

// A retirement doesn't use the name or the numbers, but a form isn't sent until they all fit.
fn fill_unfit(edit typed: Draft<Entry>, saved: Entry) {
  if typed.name.value() is none { typed.name.set(saved.name) }
  match saved.stats {
    :weapon(weapon) => if typed.stats.value() is none { typed.stats.weapon.set(weapon) }
    :creature(creature) => {
      edit fields = typed.stats.creature
      if fields.health.value() is none { fields.health.set(creature.health) }
      if fields.armor.value() is none { fields.armor.set(creature.armor) }
    }
  }
}

pub view EditDialog(draft_id: Text, shown: DraftEntry, lineup: [Change], on.close) {
  var typed = Draft.of(shown)

  // The server works out which name was meant, but never gets one that a stray has made too long.
  fn drop_strays() {
    text = Text(@typed.plan.entry.name.text())
    if Name.of(text) is not none or naming.why_unreadable(text) is not none { return }
    name = naming.meant(text, shown.plan.entry.name, shown.current?.name) catch _ { return }
    @typed.plan.entry.name.set(name)
  }

  <FormDialog label="Edit {shown.plan.entry.name}" form_id="entry" on.close={on.close()}>
    <form
      id="entry"
      edits={edit @typed}
      key={shown.id}
      on.submit={
        if @typed.plan.is_retired.value() == true {
          fill_unfit(edit @typed.plan.entry, shown.plan.entry)
        } else {
          drop_strays()
        }

        await Server.edits.change(draft_id, shown.id, form)
        on.close()
      }
    >
      <h2>"Edit {shown.plan.entry.name}"</h2>
      <PlanFields plan={edit @typed.plan} current={shown.current} lineup={lineup}/>
      <footer>
        <button type="button" on.click={on.close()}>"Cancel"</button>
        <button class="primary">"Save to draft"</button>
      </footer>
    </form>
  </FormDialog>
}

// `current` is the entry as it's live, if it is.
view PlanFields(edit plan: Draft<Plan>, current: Entry?, lineup: [Change]) {
  live is_retired = @plan.is_retired.value() == true
  live typed =
    @plan.entry.stats.value().map(stats => Entry { name: current?.name else "New", stats })

  <div class="fields">
    <NameField name={edit @plan.entry.name} autofocus={current is none} disabled={@is_retired}/>
    if @plan.entry.stats.weapon.is_on() {
      <NumberField
        label="Damage"
        live_value={current?.number(:damage)}
        value={edit @plan.entry.stats.weapon.damage}
        autofocus={current is not none}
        disabled={@is_retired}
      />
    } else {
      <NumberField
        label="Health"
        live_value={current?.number(:health)}
        value={edit @plan.entry.stats.creature.health}
        autofocus={current is not none}
        disabled={@is_retired}
      />
      <NumberField
        label="Armor"
        live_value={current?.number(:armor)}
        value={edit @plan.entry.stats.creature.armor}
        disabled={@is_retired}
      />
    }
  </div>
  if current is not none {
    <label>
      <input type="checkbox" checked={edit @plan.is_retired}/> "Retire it from the game"
    </label>
  }
  <div class="what-if" role="group" aria-label="What this would change" tabindex="0">
    if @is_retired or @typed is not none {
      <WhatIf before={current} after={if @is_retired { none } else { @typed }} lineup={lineup}/>
    } else {
      <p class="muted">"Enter the numbers to see what they'd change."</p>
    }
  </div>
  <div>
    <label>
      "Reason, for players to read"
      <textarea rows="2" value={edit @plan.reason} placeholder="Optional"></textarea>
    </label>
  </div>
}

// A field would drop a name's line breaks, and join its words. So it shows a name as players read
// it, and the form keeps the saved one until something is typed.
view NameField(edit name: Draft<Name>, ...input) {
  var typed: Text? = none
  live text = if @typed == @name.text() {
    Text(@name.text())
  } else {
    naming.form_text(@name.text())
  }

  <Field
    label="Name"
    value={@text}
    form-part={edit @name}
    on.input={
      @typed = value
      editing.enter(edit @name, value)
    }
    required
    ...
  />
}

view NumberField(label: Str, live_value: Int?, ...input) {
  <div>
    <label>{label} <input type="number" required .../></label>
    if live_value is some(number) { <small class="muted">"Live: {number.with_commas()}"</small> }
  </div>
}

// The matchups that the notes would list under this edit, given the rest of the draft.
view WhatIf(before: Entry?, after: Entry?, lineup: [Change]) {
  live change = Change { id: "", before, after }
  live matchups = notes.note_on(@change, lineup).matchups
  live verb = if before is none { "adds" } else if after is none { "ends" } else { "changes" }

  if @matchups.is_empty() {
    <p class="muted">"No matchup would change because of this edit."</p>
  } else {
    <p><b>"This {@verb} {@matchups.size.with_noun("matchup", "matchups")}"</b></p>
    <Matchups change={@change} matchups={@matchups} is_in_form={true}/>
  }
}
