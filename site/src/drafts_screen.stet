// The studio's list of drafts.
import icons { Icon }
import router
import widgets/relative_time { RelativeTime }
import ../../src/account
import ../../src/drafts { ListedDraft }
import ../../src/patches
import ../../src/sample
import ./layout { Layout }

view DraftsScreen() at "/drafts" in Layout {
  live listed = await Server.drafts.list()
  live me = await Server.account.me()
  live released = await Server.patches.list()
  live may_edit = (@me?.allowed else []).has(:edit_drafts)

  <title>"Drafts"</title>
  <main class="flow">
    <header>
      <hgroup><h1>"Drafts"</h1><p>"Only the studio can see these."</p></hgroup>
      if @may_edit { <StartForm/> }
    </header>
    if @listed.is_empty() {
      <NoDrafts offers_sample={@may_edit and @released.is_empty()}/>
    }
    <div class="drafts">
      for draft in @listed { <DraftCard draft={draft}/> }
    </div>
  </main>
}

view StartForm() {
  <form
    class="row"
    on.submit={
      id = await Server.drafts.start(form)
      router.push("/drafts/{id}")
    }
  >
    <div><input name="title" aria-label="New draft's title" placeholder="Title" required/></div>
    <button class="primary">"Start a draft"</button>
  </form>
}

view NoDrafts(offers_sample: Bool) {
  <div class="empty">
    <Icon name={icons.pencil_ruler}/>
    <p>"Nobody is working on a patch right now."</p>
    if offers_sample {
      <button
        on.click={
          id = await Server.sample.start()
          router.push("/drafts/{id}")
        }
      >
        "Start from a sample game"
      </button>
    }
  </div>
}

const most_names = 4

fn what_it_edits(names: [Text]) -> Text {
  if names.is_empty() { return "No edits yet" }
  if names.size <= most_names { return names.join(", ") }
  "{names[..most_names].join(", ")} and {names.size - most_names} more"
}

view DraftCard(draft: ListedDraft) {
  <a class="card draft" href="/drafts/{draft.id}">
    <h2>{draft.title}</h2>
    <p>{what_it_edits(draft.edited_names)}</p>
    <small class="muted">
      "Edited by {draft.editor}, "
      <RelativeTime at={draft.edited_at} is_past={true}/>
    </small>
  </a>
}
