# Patch Notes Players Can Trust

A balance notebook for an online game. Shaving one point off a sword can mean that a troll takes four hits instead of three, so this publishes each changed number together with the fights that it changes.

- **Designers** draft edits to weapons and creatures, and see each matchup move as they type.
- **Producers** preview a draft, and release its numbers and notes together. If it has been edited since, they're shown what's different and have to preview again.
- **Players** read the notes, every patch's numbers and each weapon's or creature's history, and can catch up on the patches that they missed. With an account they follow their favorites, and see what a patch did to those even if nobody edited them.
- **Admins** can do all of that, and invite people and give roles. They can demote or disable each other.

NOTES.md has the rules.

## Starting it
It needs Stet, and Node 22.15 or later.

    ADMIN_EMAIL=you@example.com ADMIN_PASSWORD=a-long-password stet run --watch

The first build takes a minute or so. Open http://127.0.0.1:8081 and sign in. Under Drafts, start a draft, or start from the sample game. Mail, such as an invitation or a code to join, is printed and not sent. With no settings the server still starts, but everyone who joins is a player.

    stet prove            # proves the claims
    stet test --scripts   # runs the tests, and the built server
    slow/first_try.py     # starts, builds and tests a new clone, in a few minutes

## What's proved
For any numbers at all:
- The hits to win are the fewest that use up a creature's health, with armor off each one.
- The notes have every weapon or creature that differs, with its true numbers, and no other.
- They have every matchup whose hits differ, with the true hits, and never one whose hits are the same. Each is under a side that was edited, and a stronger weapon is never blamed for a harder fight.
- A draft's edits are all applied, and nothing else is changed.

For every mutation, including any that's added later:
- A patch is released only from that producer's own preview, of the draft as it still is, with no other patch out in between. Each edit raises the draft's revision, so one that was undone counts too.
- A released patch is never changed or removed.
- Only a role that may edit drafts can change one, and only a role that may release can add a patch. A player may do neither, and only an admin may do both.
- Only its owner can add or remove a follow, whatever their role.

A query can look inside a draft or a preview only through one function, which refuses a player.

The proofs take the word of Stet's store and accounts.

## What's only tested
- Everything that the page shows, and the queries that feed it. Page tests read back its figures, lists and marks against answers that were worked out by hand.
- That a form's values are what the draft saves, and that an edit keeps the numbers that another patch changed meanwhile.
- Which side is named as the cause when both were edited.
- That a player can't tell that a draft exists, or what another player follows. Timing isn't compared.
- That an up-to-date preview can be released, and that names don't repeat.
- Races, screens that are out of date, lost replies, crashes and restarts.
- That it works on a machine that has never built it. test/empty_cache.sh checks the code with no build cache. slow/first_try.py also starts, builds and tests it that way, and is run by hand.

test/large_game.py checks the notes of 100 weapons against 200 creatures on the built server. A patch's notes are sent whole, which for the first patch of such a game is 5 MB before compression.

## Reading the code
- share/ has the game's arithmetic, which the server and the page both use. Start at combat.stet and notes.stet.
- src/ is the server. state.stet has what's saved, rules.stet how it may change, and access.stet the way to a draft. Each feature has a file, with its tests beside it.
- site/src/ is the page, which starts in app.stet.

The page uses Stet's look, data tables, dialogs, tabs, menus, toasts, tooltips and icons. It leaves out three parts that might fit:
- The data table's `grid`, since an edit here is more than a cell. It has a reason, and shows its matchups before it's saved.
- extra/panes, since a draft's two columns scroll with the page, and stack on a phone.
- extra/diff_view, which compares text and not numbers.

## Putting it online
Stet's pages are experimental, and `stet doc KNOWN.pages` lists their known bugs.

For a hosting service, run `stet release --verify --target x86_64-linux-gnu` and then `stet deploy docker`, which adds a Dockerfile and out/backup. Ship everything in out/, and give it these settings. `stet doc DEPLOY BACKUPS` has the rest.
- HOST=0.0.0.0 serves other machines, and PORT is 8080 by default. HOSTS lists the names that people call it by, separated by commas, such as notes.example.com or a router's nas.lan or nas.fritz.box. The server refuses any other, apart from an address or a local name such as localhost.
- STET_BEHIND_PROXY=https says that a proxy in front of it handles TLS. With no proxy, as on a local network, set it to `none`. Passwords and cookies then travel unencrypted.
- DATA is the folder that it saves in, which has to be on a disk that lasts. After the first start, set DATA_THERE=1, so that it won't start empty if that disk is missing. Back it up with `out/backup --from FOLDER --to NEW_FOLDER`, and never with cp.
- ADMIN_EMAIL and ADMIN_PASSWORD add an admin. Use an address that's yours, since its mail can reset the password. If no admin can sign in, a new address adds another.
- SMTP is the mail relay's HOST:PORT, and SMTP_LOGIN is user:password@HOST if it needs a login. MAIL_FROM is the sender's address, and SITE_URL is where a mail's links lead.
