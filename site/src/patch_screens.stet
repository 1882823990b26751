// The released patches, as players read them.
import icons { Icon }
import ../../src/account
import ../../src/patches { ListedPatch, ReleasedPatch }
import ./download_button { DownloadButton, save_sheet }
import ./layout { Layout }
import ./patch_view { Part, PatchHeading, PatchParts, Totals }
import ./wording { day_of }

view Home(edit show: Part = :notes) at "/" in Layout {
  live latest = await Server.patches.latest()
  live me = await Server.account.me()
  live history = await Server.patches.list()

  if @latest is some(released) {
    <PatchPage released={released} history={@history} part={edit @show}/>
  } else {
    <main class="flow narrow">
      <div class="empty">
        <Icon name={icons.scroll_text}/>
        <h1>"No patch has been released yet."</h1>
        <p>
          "When one is, you'll see every number that it changes, and what that does to each fight."
        </p>
        if (@me?.allowed else []).has(:edit_drafts) {
          <a class="button primary" href="/drafts">"Draft the first patch"</a>
        }
      </div>
    </main>
  }
}

view PatchScreen(number: Int, edit show: Part = :notes) at "/patches/{number}" in Layout {
  live released = await Server.patches.one(number)
  live history = await Server.patches.list()

  <PatchPage released={@released} history={@history} part={edit @show}/>
}

view CatchUpScreen(number: Int, edit show: Part = :notes) at "/patches/{number}/since" in Layout {
  live patch = await Server.patches.since(number)
  live history = await Server.patches.list()

  <title>{@patch.heading.title}</title>
  <main class="flow">
    <div class="with-aside">
      <div class="stack spaced">
        <PatchHeading patch={@patch} eyebrow="Catch up">
          <p class="muted">"How the game today differs from patch {number}, all in one."</p>
        </PatchHeading>
        <Totals notes={@patch.notes}/>
        <PatchParts patch={@patch} part={edit @show} is_released={true}/>
      </div>
      <History history={@history} shown={none}/>
    </div>
  </main>
}

view PatchPage(released: ReleasedPatch, history: [ListedPatch], edit part: Part) {
  live patch = released.patch

  <title>"Patch {@patch.number}: {@patch.heading.title}"</title>
  <main class="flow">
    <div class="with-aside">
      <div class="stack spaced">
        <PatchHeading
          patch={@patch}
          eyebrow="Patch {@patch.number} · {day_of(released.released_at)}"
        />
        <div class="row">
          <DownloadButton
            class="small"
            on.click={
              number = @patch.number
              save_sheet("patch-{number}", await Server.patches.sheet(number))
            }
          />
        </div>
        if history.first()?.number != @patch.number {
          <p class="alert">
            <span>
              "There have been patches since this one. "
              <a href="/patches/{@patch.number}/since">"See all that has changed since"</a>
            </span>
          </p>
        }
        <Totals notes={@patch.notes}/>
        <PatchParts patch={@patch} part={edit @part} is_released={true}/>
      </div>
      <History history={history} shown={@patch.number}/>
    </div>
  </main>
}

view History(history: [ListedPatch], shown: Int?) {
  <aside class="stack" aria-label="All patches">
    <h2>"All patches"</h2>
    <ol class="history">
      for listed in history {
        <li>
          <a href="/patches/{listed.number}" aria-current={if listed.number == shown { "page" }}>
            <span>{listed.title}</span>
            <small>"Patch {listed.number} · {day_of(listed.released_at)}"</small>
          </a>
        </li>
      }
    </ol>
  </aside>
}
