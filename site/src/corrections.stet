// An unsaved correction is kept on the device with the form's notes, so it has to go with its form.
import drafts
import notices
import router
import ../../src/forms

// Returns the id of the form that's corrected at this path, or none if it's another screen's.
fn corrected_at(path: Str) -> Text? { try (try path.strip_prefix("/forms/")).strip_suffix("/edit") }

pub fn erase(form_ids: [Text]) {
  for draft in drafts.all.filter(it => corrected_at(it.path) is some(id) and form_ids.has(id)) {
    drafts.discard(draft)
  }
}

// Erases the corrections of forms that were deleted somewhere else. It draws nothing.
pub view EraseDeleted() {
  live form_ids = drafts.all.filter_map(draft => corrected_at(draft.path))

  if not @form_ids.is_empty() { <Eraser form_ids={@form_ids}/> }
}

view Eraser(form_ids: List<Text>) {
  live deleted = Server.forms.deleted(form_ids)

  // A draft can't be erased while it's being sent, so this tries again when that changes.
  task erase_deleted {
    restart on @deleted, drafts.all

    if @deleted is some(ids) { erase(ids) }
  }
}

// For a screen whose record has gone. If that was a form which was being corrected, Stet quotes its
// notes in a notice, so that they aren't lost. These are meant to be.
pub view DropQuotedNotes() {
  task dismiss_quotes {
    run while router.segments() is ["forms", _, "edit"]
    restart on notices.all

    for notice in notices.all.filter(it => it.kind is :text_removed) { notice.choose(:dismiss) }
  }
}
