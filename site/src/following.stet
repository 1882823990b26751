// Following a weapon or a creature, and what a patch means for those that a player follows.
import icons { Icon }
import ../../share/changes { Change }
import ../../share/notes
import ../../src/follows
import ../../src/patch_notes { PatchNotes }
import ./note_card { NoteCard }

pub view FollowButton(id: Text, name: Str, followed: [Text], is_compact: Bool = false, ...button) {
  live is_followed = followed.has(id)

  <button
    class={if is_compact { "follow ghost icon small" } else { "follow" }}
    aria-label="Follow {name}"
    aria-pressed={@is_followed}
    on.click={await Server.follows.set(id, not @is_followed)}
    ...
  >
    <Icon name={icons.star}/>
    if not is_compact {
      if @is_followed { "Following" } else { "Follow" }
    }
  </button>
}

// Unlike the notes, this goes by who is affected, and not by who was edited.
pub view ForYou(patch: PatchNotes) {
  live followed = Server.follows.mine()

  match @followed {
    none => <p class="muted" aria-busy="true">"Loading…"</p>
    some(none) => <Hint>
      <a href="/sign-in">"Sign in"</a> " and follow the weapons that you use."
    </Hint>
    some(some([])) => <Hint><a href="/entries">"Choose what to follow"</a> "."</Hint>
    some(some(ids)) => <Followed
      patch={patch}
      followed={patch.lineup.filter(it => ids.has(it.id))}
    />
  }
}

view Hint(children: view()) {
  <div class="empty">
    <Icon name={icons.star}/>
    <p>"See what each patch does to your favorites, even when nobody edited them."</p>
    <p>children()</p>
  </div>
}

view Followed(patch: PatchNotes, followed: [Change]) {
  live effects = followed.map(change => (change, notes.changed_matchups(change, patch.lineup)))
  live affected =
    @effects.filter(((change, matchups)) => change.is_edit() or not matchups.is_empty())
  live spared = @effects.filter(effect => not @affected.has(effect)).map(effect => effect.0.name())

  <div class="stack">
    for (change, matchups) in @affected key change.id {
      <NoteCard
        change={change}
        matchups={matchups}
        reason={patch.reasons.get(change.id)}
        is_linked={true}
      />
    }
    if not @spared.is_empty() {
      <p class="muted spared">"Nothing changes for {@spared.join(", ")}."</p>
    } else if followed.is_empty() {
      <p class="empty">"Nothing that you follow was in the game at this patch."</p>
    }
  </div>
}
