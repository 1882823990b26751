// A producer's preview of a draft, and the button that releases it.
import calls
import icons { Icon }
import locale
import router
import widgets/dialog
import widgets/toasts
import ../../share/changes { Change }
import ../../src/releases { ShownPreview }
import ./layout { Layout }
import ./note_card { ChangedNumbers }
import ./patch_view { Overtaken, Part, PatchHeading, PatchParts, Totals }

view PreviewScreen(id: Text, edit show: Part = :notes) at "/drafts/{id}/preview" in Layout {
  live preview = await Server.releases.my_preview(id)

  <title>"Preview"</title>
  <main class="flow">
    if @preview is some(shown) {
      <div class="with-aside">
        <ReleasePanel preview={shown}/>
        <div class="stack spaced">
          <PatchHeading patch={shown.patch} eyebrow="Preview of patch {shown.patch.number}"/>
          <Overtaken names={shown.overtaken}/>
          <Totals notes={shown.patch.notes}/>
          <PatchParts patch={shown.patch} part={edit @show}/>
        </div>
      </div>
    } else {
      <div class="empty">
        <p>"You haven't previewed this draft yet."</p>
        <PreviewButton draft_id={id} label="Preview for release"/>
      </div>
    }
  </main>
}

pub view PreviewButton(draft_id: Text, label: Str) {
  <button
    class="primary"
    on.click={
      await Server.releases.take_preview(draft_id)
      router.push("/drafts/{draft_id}/preview")
    }
  >
    <Icon name={icons.eye}/>
    {label}
  </button>
}

view ReleasePanel(preview: ShownPreview) {
  live decision = calls.deciding_on(preview.stamp)
  live number = preview.patch.number

  action release() {
    skip if running

    is_sure = await dialog.confirm(
      "Release patch {@number}?",
      detail: "Players get its numbers and notes at once, and it can't be taken back.",
      accept: "Release",
    )

    if not is_sure { return }
    released = await Server.releases.release(@decision.seen)
    toasts.show("Patch {released} is out.", kind: :success)
    router.replace("/patches/{released}")
  }

  <aside class="card stack release" aria-label="Release">
    <h2>
      if preview.refusal is none { "Ready to release" } else { "Can't be released" }
    </h2>
    if preview.refusal is some(reason) {
      <p class="alert warning" role="alert">{reason}</p>
      if not preview.since.is_empty() { <SincePreview since={preview.since}/> }
    } else {
      <p>"This is what players will read. Nobody has edited it since your preview."</p>
    }
    if preview.is_stale {
      <PreviewButton draft_id={preview.stamp.draft_id} label="Preview again"/>
    } else if preview.refusal is none {
      <button class="primary" on.click={release()}>
        <Icon name={icons.rocket}/>
        "Release patch {@number}"
      </button>
    }
    <small class="muted">"Previewed {locale.date_time(preview.taken_at)}"</small>
    <a href="/drafts/{preview.stamp.draft_id}">"Back to the draft"</a>
  </aside>
}

view SincePreview(since: [Change]) {
  <h3>"Different since your preview"</h3>
  for change in since {
    <div class="since">
      <b>
        {change.name()}
        if change.before is none { " (now included)" }
        if change.after is none { " (now left out)" }
      </b>
      <ChangedNumbers change={change}/>
    </div>
  }
}
