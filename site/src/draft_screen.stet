// One draft, with its numbers beside the notes that they'd make.
import calls
import editing { Draft }
import icons { Icon }
import router
import widgets/dialog
import widgets/relative_time { RelativeTime }
import ../../share/roster { Kind }
import ../../src/account
import ../../src/drafts { OpenDraft, Version }
import ../../src/patch_draft { Heading }
import ./download_button { DownloadButton, save_sheet }
import ./draft_numbers { DraftNumbers }
import ./form_dialog { FormDialog }
import ./import_dialog { ImportDialog }
import ./layout { Field, Layout }
import ./matchup_grid { MatchupGrid }
import ./patch_view { NoteList, Overtaken, PatchHeading, Totals }
import ./preview_screen { PreviewButton }

view DraftScreen(id: Text) at "/drafts/{id}" in Layout {
  live draft = await Server.drafts.one(id)
  live me = await Server.account.me()
  live allowed = @me?.allowed else []
  live may_edit = @allowed.has(:edit_drafts)
  live patch = @draft.patch

  <title>"Draft: {@patch.heading.title}"</title>
  <main class="flow">
    <header>
      <PatchHeading patch={@patch} eyebrow="Draft · hidden from players">
        <small class="muted">
          "Last edited by {@draft.editor}, "
          <RelativeTime at={@draft.edited_at} is_past={true}/>
        </small>
      </PatchHeading>
      <div class="row end">
        <DownloadButton
          on.click={
            text = await Server.drafts.sheet(id)
            save_sheet("draft-{@patch.heading.title}", text)
          }
        />
        if @may_edit { <DesignerButtons draft={@draft}/> }
        if @allowed.has(:release) { <PreviewButton draft_id={id} label="Preview for release"/> }
      </div>
    </header>
    if @draft.over_limits is some(why) { <p class="alert warning">{why}</p> }
    <Overtaken names={@draft.overtaken}/>
    <div class="workbench">
      <div class="stack spaced">
        for kind in Kind.all {
          <DraftNumbers draft={@draft} kind={kind} may_edit={@may_edit}/>
        }
      </div>
      <aside class="stack spaced" aria-label="The notes so far" tabindex="0">
        <h2>"The notes so far"</h2>
        if @patch.notes.is_empty() {
          <p class="empty">"Each edit will appear here, with the matchups that it changes."</p>
        } else {
          <Totals notes={@patch.notes}/>
          <NoteList patch={@patch}/>
        }
      </aside>
    </div>
    <section><h2>"All matchups"</h2><MatchupGrid lineup={@patch.lineup}/></section>
  </main>
}

view DesignerButtons(draft: OpenDraft) {
  live decision = calls.deciding_on(draft.version)
  var is_retitling = false
  var is_importing = false

  action discard() {
    skip if running

    is_sure = await dialog.confirm(
      "Discard {draft.patch.heading.title}?",
      detail: "Its edits will be lost, for every designer.",
      accept: "Discard",
      is_destructive: true,
    )

    if not is_sure { return }
    await Server.drafts.discard(@decision.seen)
    router.replace("/drafts")
  }

  <button on.click={@is_importing = true}><Icon name={icons.upload}/>"Import a sheet"</button>
  <button on.click={@is_retitling = true}><Icon name={icons.pencil}/>"Title and summary"</button>
  <button class="ghost" on.click={discard()}><Icon name={icons.trash}/>"Discard draft"</button>
  if @is_importing {
    <ImportDialog draft_id={draft.version.id} on.close={@is_importing = false}/>
  }
  if @is_retitling {
    <HeadingDialog
      id={draft.version.id}
      heading={draft.patch.heading}
      on.close={@is_retitling = false}
    />
  }
}

view HeadingDialog(id: Text, heading: Heading, on.close) {
  var typed = Draft.of(heading)

  <FormDialog label="Title and summary" form_id="heading" on.close={on.close()}>
    <form
      id="heading"
      edits={edit @typed}
      key={id}
      on.submit={
        await Server.drafts.set_heading(id, form)
        on.close()
      }
    >
      <h2>"Title and summary"</h2>
      <Field label="Title" value={edit @typed.title} required autofocus/>
      <div><label>"Summary" <textarea rows="5" value={edit @typed.summary}></textarea></label></div>
      <footer>
        <button type="button" on.click={on.close()}>"Cancel"</button>
        <button class="primary">"Save"</button>
      </footer>
    </form>
  </FormDialog>
}
