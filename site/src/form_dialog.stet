// A dialog around a form, which doesn't let a stray Escape lose what's been typed.
import form_state
import widgets/dialog

// `form_id` is the id of the form that's in `children`. `has_other_work` says that closing would
// lose something that isn't in that form's fields.
pub view FormDialog(
  label: Str,
  form_id: Str,
  on.close,
  children: view(),
  question: Str = "Discard what you typed?",
  has_other_work: Bool = false,
) {
  live is_changed = has_other_work or form_state.is_dirty(form_id)

  action escape() {
    skip if running

    may_close = not @is_changed
      or await dialog.confirm(
        question,
        accept: "Discard",
        decline: "Keep editing",
        is_destructive: true,
      )

    if may_close {
      await on.close()
    } else {
      // Chromium can send the Escape that declined to this dialog too, which mustn't ask again.
      _ = await Window.next_frame()
    }
  }

  <dialog.AlertDialog aria-label={label} class="roomy" on.close={escape()}>
    children()
  </dialog.AlertDialog>
}
