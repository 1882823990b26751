# Patch Notes Players Can Trust

This is a balance notebook for an online game. Shaving one point off a sword can mean that a troll takes four hits instead of three, so the app publishes each changed number together with the fights that it changes.

**Designers** draft edits to weapons and creatures. **Producers** preview a draft, and release its numbers and notes together. **Players** read those and each entry's history, and can catch up on the patches that they missed. With an account they can follow their favorites. **Admins** can do all of that, and they invite people and give roles under People. Everyone who joins is a player until then.

NOTES.md has the detailed rules, and AGENTS.md is a programmer's guide to the code.

## Starting it
You need Stet, and Node 22.15 or later. Run this in the project's folder:

    ADMIN_EMAIL=you@example.com ADMIN_PASSWORD=a-long-password stet run --watch

The first build takes a minute or so. Open http://127.0.0.1:8081 when it's done. Mail, such as an invitation, is printed and not sent.

## Releasing a patch
1. Press **Sign in**, and sign in with the address and the password above.
2. Open **Drafts**, and press **Start from a sample game**. That's only offered before the first patch.
3. Press **Preview for release**, then **Release patch 1**, and then **Release**. The sample game is now live.
4. Open **Drafts** again, type the title `Dull blades`, and press **Start a draft**.
5. Press the pencil in Sword's row, change **Damage** to 11, and press **Save to draft**.
6. Press **Preview for release**, then **Release patch 2**, and then **Release**.
7. Sign out, or open the address in a private window. A visitor reads patch 2, which says this of Sword:

       Damage 12 → 11 (−1)
       vs Dire Wolf      2 hits → 3 hits
       vs Stone Golem    12 hits → 16 hits
       vs Troll          3 hits → 4 hits
       vs Ember Drake    18 hits → 20 hits

If the draft is edited or another patch comes out after a preview, the release is refused until you preview again. A released patch can't be changed, so put a mistake right with another.

## Using sheets
Anyone can press **Download CSV** on a patch, and whoever may see a draft can download its sheet too. The columns are kind, name, damage, health, armor, retire, reason and ref. Edit the file, and leave its ref column alone. Then a designer presses **Import a sheet** in any draft, and chooses the file, saved as CSV in UTF-8, or pastes its cells. Commas, semicolons or tabs may separate them. Nothing is saved until the review is confirmed.

A row's ref remembers it as it was downloaded, so an import applies only the cells that you changed, however old the file is. To add an entry by copying a row, empty the copy's ref. You can also start from nothing, and rows then go by kind and name:

    kind,name,damage,health,armor,retire,reason
    weapon,Sword,11,,,,"Too safe, too cheap"
    creature,Imp,,10,3,,
    weapon,Dagger,,,,yes,

An empty cell, a missing column or a missing row leaves that part alone. A “no” under retire takes back a retirement.

A download puts a ' before a cell that Excel would run or convert, such as =1+1 or 007, and an import takes that off again. It takes one off only where a download would have added it, so `'45 Colt` keeps its own.

In a paste, a name or a reason that you haven't touched keeps its quotes, as long as its row has its ref. **In any other cell, quotes around the whole cell come off,** as they do in CSV, and `""` between them is one quote. So `"Lucky"` gives Lucky, `"""Lucky"""` gives "Lucky", and `"Old" Axe` stays as it is. With tabs between the cells, a changed cell is refused if it has both a tab and a line break, and may be if it opens a quote and doesn't close it. Choose the CSV file instead.

## Known faults and limits
These can give a wrong name or number, or lose work:
- An edit and its reason are dropped with no warning if another patch retires the entry. Check open drafts before you release a retirement.
- A file that's cut short can change a number, as when 120 is cut to 12, and the review finds no problem. Read each change before you confirm.
- Changing a cell back in a sheet doesn't undo its import, since the cell then counts as untouched. Download the sheet again, or use the form.
- A download doesn't bring back a discarded draft, unless you first delete its ref column.
- Two names can look the same if one has a letter from another alphabet, such as a Cyrillic `о`. Rename or retire one of them.
- The invisible U+FFFC and U+2800 can do that too, and a row without a ref then adds a second entry. Retype a name that you copied from elsewhere.
- An admin's invitations still work after that admin is disabled. Withdraw them under People.

These are confusing or in the way:
- A space beside a quoted cell gets the whole sheet refused. Take the space out.
- A rename between two Arabic or Hebrew names is drawn backwards, in the notes and in a review. The new name is the bold one.
- A catch-up across a rename, and a rename back with a stray space, reads “Sword → Sword”.
- “By name” isn't one order. All numbers puts Orc 2 before Orc 10 and Élan before Ember Drake, but ties in the notes go the other way. Show a list's other matchups to see them all.
- Sorting “Matchups today” by the most hits puts “never” last, so look at the bottom for those.
- On a phone, the edit form's box may show only two of its five matchups until you scroll it.
- In headless Chromium, Download CSV saved no file for a draft whose title was 80 `剣`, though it did for 70. That's unconfirmed in other browsers. Shorten the title if it happens.

A designer who is made a producer can release a draft that they edited, with nobody else reading it. Any admin can demote or disable another.

A game has at most 200 weapons and 400 creatures, not counting retired ones. A sheet has at most 5,000,000 bytes, and 5,000 rows besides its header and blank rows. The largest download is about 2.6 MB, and each 5 MB sheet that was tried took under two seconds to review.

A patch's notes are sent whole. Retiring a full game and adding another makes the largest, at about 120 MB with the longest names and reasons, and Chromium shows that in about four seconds. A game that was over the limits before there were any can stay so, but its notes may be too large to open.

## What's proved, and what's only tested
In short, it's proved that the notes have every changed number and matchup and no other, that players never see a draft, that a release is just what its producer previewed, and that an import makes just the changes in its review. What the page draws and sends, the reading and writing of sheets, and telling which names look alike are only tested.

The proofs cover what the server is sent and what it answers. They don't rule out a call that crashes or runs out of memory, and they trust Stet's store and accounts, including who is calling.

### Proved
**The notes** have each entry that differs and each matchup whose hits differ, with the true numbers. A matchup is under just the edits that pushed it the way that it went, so a stronger weapon is never blamed for a harder fight. No matchup is above a bigger one, and a badge is only good or bad news if all of an edit's numbers are. The order of entries and of ties is only tested.

Notes aren't saved, so they're proved against share/rulebook.stet, and code that would rewrite a released patch fails that proof. Only a test would notice if the rulebook were changed to match. A patch is compared with the one before it, in a history too. A draft and a catch-up are compared with the live game, and a preview with what was live when it was taken.

**A release** comes only from that producer's own preview, with no edit or other patch since, and players get the very numbers, notes and words of that preview. Such a release is refused only if it changes nothing, repeats a name or is over a limit. No release takes the game over a limit, or further over one. A released patch is never changed or removed. No release leaves a gap in the numbering, and patches that an older build saved are checked for one at the start.

**A save** gives the draft the name, numbers and reason that were sent, and leaves all other work alone. But a name that looks like the live one, or is the draft's with other spacing, stays as it is. A retirement ignores the name and numbers, and a reason is only kept with an edit. A change needs a form that had the live numbers, an undo puts back what's live, and a draft isn't discarded if it has been edited since it was seen. It's only tested that a valid save isn't refused, that a new entry's id is new, and that a form can't overwrite a colleague's newer edit.

**A draft** applies all of its edits, except those to entries that have since been retired, and the rest follows the live game. If another patch gives an entry a name that looks like the draft's, the patch's name stays. This assumes that a weapon never becomes a creature or the reverse, and refusing that is only tested.

**An import** only goes through if its review had no problem, and neither the draft nor the live game has changed since. It makes exactly the review's changes, as one edit, or as none if there were none. An edit that it leaves in the draft keeps its warning about another patch. Untouched rows change nothing, and an empty or untouched cell changes no number unless the entry ends up retired. All this starts from rows that have been read. Finding their entries, their changed cells and their problems is only tested, as is that a good sheet isn't refused and that one sheet's review can't confirm another.

**Roles** hold for every change. Only a designer or an admin can edit a draft, only a producer or an admin can preview or release it, and only its owner can change a follow. Players and visitors get the same answers whatever drafts there are. That covers the exports in src/privacy.stet, which are all but those for accounts. A new query couldn't show a player what's in a draft, but it could count them. That only an admin can set someone else's name isn't proved, but is checked at every change.

### Only tested
- Page tests compare the screens and forms with answers that were worked out by hand. Layout on a phone is tested in Chromium alone.
- Generated cases test names, pastes, old sheets, the counts of folded fights, and when the warning about another patch comes up. No spreadsheet program was tried.
- Scenes test the other queries, such as the lists of patches and drafts, along with accounts, refusing an add at a limit, stale screens, lost replies and restarts.
- Scenes also test that a player can't tell by any other route that a draft exists, or what another player follows. Timing isn't compared.
- Races between several people run in many orders, but not in every one.
- Scripts send the largest game and the largest sheets to the built server.

To run the checks, use these commands:

    stet prove            # proves the claims
    stet test --scripts   # runs the tests, and the built server
    slow/first_try.py     # follows this page on a new clone, in a few minutes

## Putting it online
Stet's pages are experimental, and `stet doc KNOWN.pages` lists their known bugs.

For a hosting service, run `stet release --verify --target x86_64-linux-gnu` and then `stet deploy docker`, which adds a Dockerfile and out/backup. Ship everything in out/, and give it these settings. `stet doc DEPLOY BACKUPS` has the rest.
- HOST=0.0.0.0 serves other machines, and PORT is 8080 by default. HOSTS lists the names that people call it by, separated by commas, such as notes.example.com or a router's nas.lan or nas.fritz.box. The server refuses any other, apart from an address or a local name such as localhost.
- STET_BEHIND_PROXY=https says that a proxy in front of it handles TLS. With no proxy, as on a local network, set it to `none`. Passwords and cookies then travel unencrypted.
- DATA is the folder that it saves in, which has to be on a disk that lasts. After the first start, set DATA_THERE=1, so that it won't start empty if that disk is missing. Back it up with `out/backup --from FOLDER --to NEW_FOLDER`, and never with cp.
- For a game that's near the limits, give the server at least 1 GB of memory. STET_MEMORY=1G tells it how much it has.
- A sheet is sent in one request, so let a proxy pass bodies of up to 31 MB to /_calls/imports/. That's for the worst 5 MB, and most take little more than their own size.
- ADMIN_EMAIL and ADMIN_PASSWORD add an admin, and without one everyone is a player. Use an address that's yours, since its mail can reset the password. If no admin can sign in, a new address adds another.
- SMTP is the mail relay's HOST:PORT, and SMTP_LOGIN is user:password@HOST if it needs a login. MAIL_FROM is the sender's address, and SITE_URL is where a mail's links lead.

## Stet's parts that the page leaves out
- An edit uses a form and not the data table's `grid`, since it has a reason and shows its matchups before it's saved.
- A review is a plain list and not a data table, since pages or a search could hide a change that's about to be confirmed.
- A paste doesn't use the data table's `clipboard_text`, since only a row's ref can say whether a cell's quotes are its own.
- A sheet doesn't use the queue of uploads, since it stays in the page until it's confirmed.
- A draft doesn't use extra/panes, since its columns scroll with the page and stack on a phone, or extra/diff_view, which compares text and not numbers.
