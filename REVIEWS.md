# Reviews

## 2027-01-09, of 23d4381
I tried the built server, and its page in Chromium at a desktop's width and a phone's. These were right:
- Every entry of a full game was edited. Its 78,494 changed matchups had the hits and the order of a separate model, and were the same in the draft, the preview and the patch, with restarts between. A history of 700 patches was sent in about a second.
- Lists come up with five again after going to another patch or entry, or back.
- A visitor and a player are refused drafts, and a visitor's open page gets no traffic while one is edited. Of four releases at once, one goes through.
- A form keeps its typing when a colleague or a patch changes its entry. If the entry goes, the form closes and a notice has what was typed.
- Downloads with generated names and reasons, full of quotes, signs and line breaks, change nothing when they're imported as CSV with any separator. No spreadsheet program was at hand.

### Bugs, worst first
Each starts from the sample game, released as patch 1.

1. **A rename between two Arabic or Hebrew names is drawn backwards.**
   - Input: release a weapon named `سيف`. Rename it `خنجر`, release that, and read the notes.
   - Right: the arrow points from the old name to the new one, as it does for any other change. Arabic names are allowed, and src/names.tests says so.
   - Seen: in Chromium the new name is on the left, and the arrow points away from it to the old one. So players read that the new name became the old, with only the bold type to say otherwise. `חרב` to `סכין` does the same, and does it in an import's review too. The page's text is in the right order, so it takes a picture to see this.

2. **Two weapons can be released with the same name, apart from an invisible character.**
   - Input: add a weapon named `Sword` followed by U+FFFC, which a paste can leave behind, or by U+2800. Release it.
   - Right: “That name is taken in this draft.” NOTES.md says that invisible characters don't make a name different. The app takes both of these for invisible elsewhere: neither is a rename, and neither is allowed alone as a name.
   - Seen: both were added and released, and All numbers has three weapons that read “Sword”. Likewise, the review of a row with no ref, `weapon,Sword<U+FFFC>,11`, adds a second Sword and leaves the first at 12. A comment in share/roster.stet accepts this for names that are already saved, but these are new.

3. **An untouched sheet that's pasted takes the quotes off a name or a reason.**
   - Input: release a weapon named `"Lucky"`, with the quotes. In a draft, set Sword's damage to 11 with the reason `"Too safe."`, also with the quotes. Download the sheet, and paste its cells with their refs, separated by tabs and with each cell's own quotes left as they are. That's how src/sheet_reader.stet and its tests say that Excel copies them.
   - Right: “This sheet changes nothing”, by rule 16.
   - Seen: the review has two changes, Name `"Lucky"` → `Lucky` and Reason `"Too safe."` → `Too safe.`. Confirming puts that rename in the draft's notes, so a designer who changed some other cell can't import just that. `"Old" Axe` comes through as it should. A reason that opens a quote and never closes it can get the sheet refused, for “more cells than the header”.

### For the owner to decide
These all follow README.md and NOTES.md, but could hurt someone.
- **Lost fights can be folded with no sign of them.** When Sword could no longer beat eight creatures, the notes showed five, and “Show Sword's 6 other matchups”. A player could take the five for all of them.
- **An edit and its reason vanish with no warning if another patch retires the entry.** I drafted Longbow at 11 and then released its retirement. The draft had no note and no warning.
- **Changing a cell back in a sheet doesn't undo its import.** I downloaded Sword at 14, imported it at 13, and then imported the same sheet with 14 again. The draft stays at 13, and the review lists that as kept.
- **A letter from another alphabet makes a second name.** `Sword` with a Cyrillic `о` was released beside Sword.
- **On a phone, the edit form's box may show only two of its five matchups** until it's scrolled, since its height is fixed and its lines wrap. That was at 375 pixels, with lines that say “Together with the edit to Troll”.

## 2027-01-09, a second review, of c6d4f79
The code is the same as above, so I looked elsewhere, on the built server and in headless Chromium. I found no wrong number of hits, no draft shown to a player and no saved work lost. These were right:
- A designer's open draft is hidden when they're demoted or disabled. A player who then signs in on that tab sees none of it, and nor does Back after a sign-out. An invitation's link works once, and a player who repeats an admin's call with its idempotency key is refused.
- Release, Discard and Undo are each stopped if the draft changes while their question is open. Unsaved typing is quoted in a notice after a reload, Back and Forward, or the draft's release.
- A form refuses `1.000`, `12,5` and `1e3` as numbers. HTML in a name, a reason or a title is shown as text.
- No release that had been answered was lost when the server was killed, four times, during a run of them. A visitor's open page gets the next patch after a restart.
- With STET_MEMORY=1G, 16 visitors at once each got a 52 MB patch, and the server peaked at about 700 MB.

### Bugs, worst first
Each starts from the sample game, released as patch 1.

1. **On a phone, one long weapon name hides every number in the Matchups grid.**
   - Input: release a weapon named `ENCHANTED WARHAMMER OF THE MOON DRAGON`, which is 38 of the 40 characters allowed. Open the patch's Matchups tab at 375 pixels wide, and scroll it sideways.
   - Right: a player can read each weapon's hits against each creature, which is all that the grid is for.
   - Seen: only the weapons' names, at the start, middle and end of the scroll, with no creature and no number in any row. With `Enchanted Greatsword of the Fallen Moon` at 360 pixels, the numbers get a strip of under 50 pixels, which is too narrow for “Cave Rat”. It takes a picture to see this.

2. **A sheet that's written by hand loses the apostrophe from `'45 Colt`, and adds a second weapon.**
   - Input: release a weapon named `'45 Colt`, with damage 10. In a new draft, paste the header `kind,name,damage,reason` and the row `weapon,'45 Colt,11,'90s feel`.
   - Right: that weapon goes from 10 to 11, with the reason as typed. NOTES.md says that a row without a ref goes to the entry that has its kind and name. The ' that it says an import takes off is one that a download has added, and these are the designer's own.
   - Seen: the review adds `45 Colt`, with the reason `90s feel`. After confirming and releasing, the game has `'45 Colt` at 10 and `45 Colt` at 11. `'Tis Blade` keeps its apostrophe, and an untouched download changes nothing.

3. **A stray space renames “Great Sword” to “GreatSword”, if its name came from a cell with a line break.**
   - Input: import and release a weapon whose quoted name cell is `Great`, a line break and `Sword`. The notes draw it as “Great Sword”. In a new draft, open its form, type a space at the end of the name, and save.
   - Right: no edit, by rule 14. The form should also show the name as players read it.
   - Seen: the field has `GreatSword`, and the draft's notes get “Name Great Sword → GreatSword”. Typing ` II` gives `GreatSword II`. Changing only the damage leaves the name alone.

4. **A space beside a quoted cell gets the whole sheet refused.**
   - Input: paste the header `kind, name, damage, reason` and the row `weapon, Sword, 11, "Too safe, too cheap"`.
   - Right: Sword goes from 12 to 11, with that reason. NOTES.md says “Spaces around a cell don't count”, and the same row works with the unquoted reason `Too safe`.
   - Seen: “Row 2: This can't be read as a sheet: an unquoted cell contains a quote.” With no spaces but one at the end of the row, it's refused for “text after a cell's closing quote”.

### For the owner to decide
README.md and NOTES.md allow these, but they could hurt someone.
- **An import can clear the warning about a hotfix without showing the hotfix.** I drafted Sword at 11, and changed only its reason in the draft's sheet. Another patch set Sword to 20 while the review was open. The new review said that something had changed, but listed only the reason. After confirming, the preview had 20 → 11 and no warning. A form shows the live number first.
- **A file that's cut short can change a number.** Patch 1's sheet, cut off after `creature,Ember Drake,,12`, is reviewed as health 120 → 12, with no problem for the row's missing cells.
- **A download doesn't bring back a discarded draft.** Its sheet had Sword at 11 and a new Pike. In a new draft it changes nothing, and the review doesn't mention Pike. Both come back if the ref column is left out.
- **“By name” means different orders on different screens.** All numbers has Élan before Ember Drake, and Orc 2 before Orc 10. Tied matchups in the notes have Orc 10 before Orc 2, and Élan after both, which got it folded out of the five.
- **Sorting “Matchups today” by the most hits puts “never” last,** below the fights that take one hit.
- **An admin's invitations still work after they're disabled.** One invited another address as an admin and was then disabled, and that link still set its password. The invitation can be withdrawn under People.

One thing is unconfirmed: Download CSV saved no file for a draft whose title is 80 `剣`, though it did for 70. I had no browser with a window, which might shorten the name or ask for another.
