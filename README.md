# Patch Notes Players Can Trust

A balance notebook for an online game. Shaving one point off a sword can mean that a troll takes four hits instead of three, so this publishes each changed number together with the fights that it changes. Each edit shows its five biggest changes, starting with fights that go to or from “can't win”, and the rest are a click away. If more such fights are among the rest, it says how many.

- **Designers** draft edits to weapons and creatures, and see each matchup move as they type. They can also download a draft as a sheet, and import one after reviewing what it would change.
- **Producers** preview a draft, and release its numbers and notes together. If it has been edited since, they're shown which names and numbers are different, and have to preview again.
- **Players** read the notes, every patch's numbers and each weapon's or creature's history, and can catch up on the patches that they missed. Anyone can download a patch's numbers as CSV. With an account they follow their favorites, and see what a patch did to those even if nobody edited them.
- **Admins** can do all of that, and invite people and give roles. They can demote or disable each other. A role applies from the moment it's given, so if you make a designer a producer, they can release a draft that they edited, with nobody else reading it.

NOTES.md has the rules.

## Starting it
It needs Stet, and Node 22.15 or later.

    ADMIN_EMAIL=you@example.com ADMIN_PASSWORD=a-long-password stet run --watch

The first build takes a minute or so. Open http://127.0.0.1:8081 and sign in. Under Drafts, start a draft, or start from the sample game. Mail, such as an invitation or a code to join, is printed and not sent. With no settings the server still starts, but everyone who joins is a player.

    stet prove            # proves the claims
    stet test --scripts   # runs the tests, and the built server
    slow/first_try.py     # starts, builds and tests a new clone, in a few minutes

## Using sheets
Anyone can press **Download CSV** on a patch, and whoever may see a draft can download its sheet too. The columns are kind, name, damage, health, armor, retire, reason and ref. Edit the file, and leave its ref column alone. Then a designer presses **Import a sheet** in any draft, and chooses the file, saved as CSV in UTF-8, or pastes its cells. Commas, semicolons or tabs may separate them. Nothing is saved until the review is confirmed.

A row's ref remembers it as it was downloaded, so an import applies only the cells that you changed, however old the file is. To add an entry by copying a row, empty the copy's ref. You can also start from nothing, and rows then go by kind and name:

    kind,name,damage,health,armor,retire,reason
    weapon,Sword,11,,,,"Too safe, too cheap"
    creature,Imp,,10,3,,
    weapon,Dagger,,,,yes,

An empty cell, a missing column or a missing row leaves that part alone. A “no” under retire takes back a retirement.

A download puts a ' before a cell that Excel would run or convert, such as =1+1 or 007, and an import takes that off again. It takes one off only where a download would have added it, so `'45 Colt` keeps its own.

In a paste, a name or a reason that you haven't touched keeps its quotes, as long as its row has its ref. **In any other cell, quotes around the whole cell come off,** as they do in CSV, and `""` between them is one quote. So `"Lucky"` gives Lucky, `"""Lucky"""` gives "Lucky", and `"Old" Axe` stays as it is. With tabs between the cells, a changed cell is refused if it has both a tab and a line break, and may be if it opens a quote and doesn't close it. Choose the CSV file instead.

## Limits
A game has at most 200 weapons and 400 creatures, not counting retired ones. If it was larger before there were limits, it can stay at its live count.

A sheet has at most 5,000,000 bytes, and 5,000 rows besides its header and blank rows. The largest download within the game's limits is about 2.6 MB. The built server reviews that in a twentieth of a second, and took under two seconds for each of the 5 MB sheets that were tried.

A patch's notes are sent whole. The largest are for a patch that retires a full game and adds another, which is 1,200 edits and 320,000 lines of hits. These were measured on the built server, before compression:

| With names and reasons at their longest, in | That patch | Its draft | A draft at twice the limits |
|-|-|-|-|
| four-byte characters | 93 MB | 96 MB | |
| control characters, which JSON writes in six bytes | 120 MB | 124 MB | 183 MB |

The server sends such a patch in under a second, and Chromium shows it in about four. A patch that edits every entry of a full game starts with 3,000 lines, and shows in about two. A request for notes may use 512 MiB. That's also enough for a first patch of 700 weapons and 1,000 creatures with short names, but a game that's over the limits can have notes that are too large to open.

## What's proved
**The notes,** for any two versions of the game:
- The hits to win are the fewest that use up a creature's health, with armor off each one.
- The notes have every weapon or creature that differs, with its true numbers, and no other. The numbers beside them have everything that's in either version. Nothing is listed twice.
- They have every matchup whose hits differ, with the true hits and the opponent's name, and never one whose hits are the same.
- A matchup is under each edit that pushed it the way that it went, and no other, and the server says if both did. The weapon's side and the creature's agree.
- A stronger weapon or a softer creature is never blamed for a harder fight, a weaker or a tougher one is never thanked for an easier fight, and a new name is never a cause. An edit's badge is only good or bad news if all of its numbers are.
- No matchup is listed above a bigger one, with sizes compared exactly. So a fight that can't be won any more is never below a change in the number of hits, or a fight that begins or ends.

Notes aren't saved, so the hits, causes and names are proved against share/rulebook.stet, which calls none of the code that writes them. A change to that code which would rewrite a released patch then fails the proof. The order of the entries, and that matchups of the same size go by name, are only tested.

**What the server sends:**
- A patch's numbers and notes compare it with the patch just before it, and a catch-up compares the chosen patch with the live one.
- A draft is compared with what's live, and a preview with what was live when it was taken.
- An entry's history has just the patches that edited it or changed its matchups, newest first, each compared with the one before.
- A new preview has the very notes that its draft had. After a release, players get the very numbers, notes and words of the preview that the producer chose to release. So a draft, its preview and its patch list their matchups in the same order.
- A producer can preview any draft. They can release that preview unless the draft has been edited, another patch is out, it changes nothing, it's over a limit or it repeats a name.

**Drafts:**
- If a save goes through, the draft has the name and numbers that the designer sent, and their reason if it's an edit. There are three exceptions: a name that looks like the entry's live one leaves that as it is, so does one that's the draft's with other spacing, and a retirement ignores the name and numbers. That a valid save isn't refused, and that a new entry doesn't take another's id, are only tested.
- A change only goes through from a form that had the live numbers, and an undo puts back what's live. That a form can't overwrite a colleague's newer edit of the same entry is only tested.
- Adding, changing or undoing an entry leaves the draft's words and its other edits alone, and a new title or summary leaves its edits alone. None of those, nor a discard or a release, changes another draft. A draft isn't discarded if it has been edited since the version on the designer's screen.
- A draft's edits are all applied, except that one to an entry which another patch has since retired is dropped. Nothing else is changed.
- Whatever part of an entry the designer left alone follows the live game, even if another patch changes it meanwhile. If that patch gives the entry a name that looks like the draft's, the patch's name stays. All this assumes that a weapon never becomes a creature or the reverse, and refusing that is only tested.
- Whatever drafts and previews there are, a player or a visitor gets the same answers and refusals. Working on a draft, discarding it or being refused its release changes no other table. This covers the exports that src/privacy.stet lists, which today are all but the ones that sign people in and manage accounts.
- Any query, even a new one, can look inside a draft or a preview only through one function, which refuses a player. That alone wouldn't stop it from counting them.

**Imports:**
- An import only goes through if neither the draft nor the live game has changed since its review, and the review found no problem. It then makes exactly the changes that the review showed. The draft's other edits, its words and other drafts stay as they were. That a good sheet isn't refused, and that one sheet's review can't confirm another, are only tested.
- It's one edit of the draft, or none if the review had no change.
- An edit that had the warning about another patch still has it afterward, unless the edit has gone.
- Rows that are read just as they were downloaded change nothing, whatever the draft and the live game are by then.
- A row changes no number that it leaves empty or as it was downloaded, unless its entry ends up retired.

Those start from rows that have already been read. Writing a sheet, reading a file or a paste, finding each row's entry, telling which of its cells are empty or changed, and finding problems are only tested.

**Every mutation,** including any that's added later:
- A patch is released only from that producer's own preview, of the draft as it still is, with no other patch out in between. Each edit raises the draft's revision, so one that was undone counts too.
- No release leaves the game with over 200 weapons or over 400 creatures, unless the patch before had at least as many.
- A released patch is never changed or removed, and patches are numbered from 1 with no gaps.
- Only a designer or an admin can change a draft, apart from closing it by a release. Only a producer or an admin can take a preview or add a patch.
- Only its owner can add or remove a follow, whatever their role.

Wherever a rule speaks of names that are repeated, look alike or differ in spacing, telling which ones are is only tested.

The proofs don't rule out a call that crashes or runs out of memory. They cover what the server is sent and what it answers, and not what the page sends or how it draws the answer. They trust Stet's store and accounts, including who is calling.

## What's checked as it runs
- That only an admin can set someone else's name is checked at every change, and isn't proved.
- Each start on a new set of rules checks that the saved patches have no gaps.

## What's only tested
- What the page draws from those values, including its totals and words, and what its forms send. Page tests read back its figures, lists and marks against answers that were worked out by hand.
- That each list comes up with its five biggest, counts the lost and won fights among the rest, and opens them. src/patch_notes.tests reads that back from every screen that has one, and checks the counts on generated patches.
- The rest of what the queries return, such as the lists of patches and drafts, an entry's matchups today, and the titles and reasons in its history.
- When the warning that another patch has changed an entry first comes up, and that a draft and its preview show it, on generated runs of edits, imports and patches.
- Which names count as the same, which are a rename and which can't be read, on generated ways of typing one. Letters of different alphabets that look alike count as different.
- That a form shows a name as players read it, whatever its spacing.
- That an add is refused at a limit, and what a draft says about being over one.
- What a download has, and that none of its cells is a formula. No spreadsheet program was tried.
- That a pasted download reads back as it was. src/sheet_reader.tests pastes generated names and reasons, full of quotes, tabs and line breaks, with and without CSV's quotes around them.
- What a sheet asks for, and its review's problems, warnings and kept cells. src/sheet_effects.tests compares downloaded sheets with a plain model, on generated edits and hotfixes. Rows without refs, repeated names and the limits have tests that were worked out by hand, and test/sheets.py sends the largest sheets to the built server.
- What Escape and Retire do with a form's typing, and Escape with a sheet. test/real_browser.sh also presses Escape in Chromium, if there is one, and checks that a review fits a phone.
- That the Matchups grid can be read on a phone. test/real_browser.sh scrolls it in Chromium, if there is one, with the longest names and numbers. No other browser was tried.
- That the largest notes open. test/largest_game.py fetches them from the built server, and page tests check that a screen with over 10,000 lines starts with five for each edit. Opening them in Chromium was tried by hand.
- That released patches read as they did if the rulebook is changed along with the code. share/notes.tests pins the notes of 9,216 small duels, and one patch's order.
- That a player can't tell that a draft exists by any other route, or what another player follows. The scenes have a draft that's previewed, discarded or refused its release, and then another patch. Timing isn't compared.
- That anyone can read released notes, and that only an admin manages people.
- Races. In src/races.tests, five people act at once in 200 generated runs, and a plain model has to explain every answer. Four smaller races also run in many orders. None of them tries every order.
- Screens that are out of date, lost replies, crashes and restarts.
- That it works on a machine that has never built it. test/empty_cache.sh checks the code with no build cache. slow/first_try.py also starts, builds and tests it that way, and is run by hand.

test/large_game.py checks the notes, and their matchups' order, for 100 weapons against 200 creatures on the built server.

## Reading the code
- share/ has the game's arithmetic, which the server and the page both use. Start at combat.stet and notes.stet. rulebook.stet is only for their proofs.
- src/ is the server. state.stet has what's saved, rules.stet how it may change, limits.stet how large a game can be, and access.stet the way to a draft. Each feature has a file, with its tests beside it. An import starts in imports.stet, and goes through sheet_reader.stet, sheet_effects.stet and sheet_rows.stet. sheet_cells.stet has the refs, which sheet_paste.stet uses to tell a pasted cell's own quotes from CSV's. privacy.stet and as_previewed.stet are only proofs.
- site/src/ is the page, which starts in app.stet.

The page uses Stet's look, data tables, dialogs, tabs, menus, toasts, tooltips, icons, and the file button and drop zone of uploads. It leaves out these parts that might fit:
- The data table's `grid`, since an edit here is more than a cell. It has a reason, and shows its matchups before it's saved.
- The data table for an import's review, which is a list by entry. Pages or a search could hide a change from someone who is about to confirm it.
- The data table's `clipboard_text`, since only a row's ref can say whether a pasted cell's quotes are its own.
- The queue of uploads, since a sheet is read in the page, and kept there until it's confirmed.
- extra/panes, since a draft's two columns scroll with the page, and stack on a phone.
- extra/diff_view, which compares text and not numbers.

## Putting it online
Stet's pages are experimental, and `stet doc KNOWN.pages` lists their known bugs.

For a hosting service, run `stet release --verify --target x86_64-linux-gnu` and then `stet deploy docker`, which adds a Dockerfile and out/backup. Ship everything in out/, and give it these settings. `stet doc DEPLOY BACKUPS` has the rest.
- HOST=0.0.0.0 serves other machines, and PORT is 8080 by default. HOSTS lists the names that people call it by, separated by commas, such as notes.example.com or a router's nas.lan or nas.fritz.box. The server refuses any other, apart from an address or a local name such as localhost.
- STET_BEHIND_PROXY=https says that a proxy in front of it handles TLS. With no proxy, as on a local network, set it to `none`. Passwords and cookies then travel unencrypted.
- DATA is the folder that it saves in, which has to be on a disk that lasts. After the first start, set DATA_THERE=1, so that it won't start empty if that disk is missing. Back it up with `out/backup --from FOLDER --to NEW_FOLDER`, and never with cp.
- For a game that's near the limits, give the server at least 1 GB of memory. STET_MEMORY=1G tells it how much it has.
- A sheet is sent in one request, so let a proxy pass bodies of up to 31 MB to /_calls/imports/. That's for the worst 5 MB, and most take little more than their own size.
- ADMIN_EMAIL and ADMIN_PASSWORD add an admin. Use an address that's yours, since its mail can reset the password. If no admin can sign in, a new address adds another.
- SMTP is the mail relay's HOST:PORT, and SMTP_LOGIN is user:password@HOST if it needs a login. MAIL_FROM is the sender's address, and SITE_URL is where a mail's links lead.
