// Takes a sheet from a file or a paste, shows its review, and imports it once that's confirmed.
import calls { Seen }
import uploads
import widgets/toasts
import ../../share/sheet
import ../../src/imports { Review }
import ./form_dialog { FormDialog }
import ./import_review { ImportReview, has_changes }

// A review isn't a live query, since it mustn't change under someone who is about to confirm it.
// `refusal` says why it has taken an earlier one's place.
data Reviewed { text: Text, review: Review, refusal: Text? = none }

pub view ImportDialog(draft_id: Text, on.close) {
  var pasted = ""
  var reviewed: Reviewed? = none

  // Why the sheet wasn't sent.
  var trouble: Text? = none

  fn ask_for_review(text: Str, refusal: Text? = none) {
    @trouble = if text.size > sheet.most_bytes { sheet.too_large } else { none }
    if @trouble is not none { return }
    review = await Server.imports.review(draft_id, text)
    @reviewed = Reviewed { text, review, refusal }
  }

  action open_file(file: File) {
    restart if running

    if Files.size(file) > sheet.most_bytes {
      @trouble = sheet.too_large
    } else if await Files.read_text(file) is some(text) {
      await ask_for_review(text)
    } else {
      @trouble = "That file can't be read as a sheet. Save it as CSV in UTF-8, and choose it again."
    }
  }

  fn confirm(shown: Reviewed) {
    // allow(unchecked-edit): No refresh changes a review, so this is the one that was read.
    await Server.imports.confirm(Seen.of(shown.review.basis), shown.text) catch e {
      if e.code != "changed_elsewhere" { fail e }
      await ask_for_review(shown.text, refusal: e.message)
      return
    }

    toasts.show("The sheet was imported.", kind: :success)
    await on.close()
  }

  <FormDialog
    label="Import a sheet"
    form_id="sheet"
    question="Discard your sheet?"
    has_other_work={@reviewed is not none or not @pasted.is_empty() or open_file.running}
    on.close={on.close()}
  >
    if @reviewed is some(shown) {
      // Each review starts at its top, with the focus away from the button that confirms it.
      <form key={shown.review.basis} on.submit={await confirm(shown)}>
        <h2 tabindex="-1" autofocus>"Review the import"</h2>
        if shown.refusal is some(refusal) {
          <p class="alert warning" role="alert">"{refusal} Here is a new review."</p>
        }
        <ImportReview review={shown.review}/>
        <footer>
          <button type="button" on.click={@reviewed = none}>"Back"</button>
          <button type="button" on.click={on.close()}>"Cancel"</button>
          if shown.review.problems.is_empty() and has_changes(shown.review) {
            <button class="primary">"Import to draft"</button>
          }
        </footer>
      </form>
    } else {
      <form
        id="sheet"
        key={draft_id}
        on.submit={
          open_file.stop()
          await ask_for_review(@pasted)
        }
      >
        <h2>"Import a sheet"</h2>
        <p class="muted">
          "Start from this draft's download, or from a header with kind, name and any of damage, health, armor, retire and reason. Nothing is saved until you've confirmed a review."
        </p>
        <uploads.DropZone class="empty" on.files={if value is [file, ..] { open_file(file) }}>
          <uploads.FileButton
            accept=".csv,.tsv,.txt"
            multiple={false}
            aria-busy={open_file.running}
            on.files={if value is [file, ..] { open_file(file) }}
          >
            "Choose a file"
          </uploads.FileButton>
        </uploads.DropZone>
        <div>
          <label>
            "Or paste cells"
            <textarea
              rows="6"
              wrap="off"
              spellcheck="false"
              autofocus
              value={edit @pasted}
            ></textarea>
          </label>
        </div>
        if @trouble is some(message) { <p class="alert danger" role="alert">{message}</p> }
        <footer>
          <button type="button" on.click={on.close()}>"Cancel"</button>
          <button class="primary">"Review"</button>
        </footer>
      </form>
    }
  </FormDialog>
}
