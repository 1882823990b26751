# Reviews

## 2027-01-09, of 23d4381
I tried the built server, and its page in Chromium at a desktop's width and a phone's. These were right:
- Every entry of a full game was edited. Its 78,494 changed matchups had the hits and the order of a separate model, and were the same in the draft, the preview and the patch, with restarts between. A history of 700 patches was sent in about a second.
- Lists come up with five again after going to another patch or entry, or back.
- A visitor and a player are refused drafts, and a visitor's open page gets no traffic while one is edited. Of four releases at once, one goes through.
- A form keeps its typing when a colleague or a patch changes its entry. If the entry goes, the form closes and a notice has what was typed.
- Downloads with generated names and reasons, full of quotes, signs and line breaks, change nothing when they're imported as CSV with any separator. No spreadsheet program was at hand.

### Bugs, worst first
Each starts from the sample game, released as patch 1.

1. **A rename between two Arabic or Hebrew names is drawn backwards.**
   - Input: release a weapon named `سيف`. Rename it `خنجر`, release that, and read the notes.
   - Right: the arrow points from the old name to the new one, as it does for any other change. Arabic names are allowed, and src/names.tests says so.
   - Seen: in Chromium the new name is on the left, and the arrow points away from it to the old one. So players read that the new name became the old, with only the bold type to say otherwise. `חרב` to `סכין` does the same, and does it in an import's review too. The page's text is in the right order, so it takes a picture to see this.

2. **Two weapons can be released with the same name, apart from an invisible character.**
   - Input: add a weapon named `Sword` followed by U+FFFC, which a paste can leave behind, or by U+2800. Release it.
   - Right: “That name is taken in this draft.” NOTES.md says that invisible characters don't make a name different. The app takes both of these for invisible elsewhere: neither is a rename, and neither is allowed alone as a name.
   - Seen: both were added and released, and All numbers has three weapons that read “Sword”. Likewise, the review of a row with no ref, `weapon,Sword<U+FFFC>,11`, adds a second Sword and leaves the first at 12. A comment in share/roster.stet accepts this for names that are already saved, but these are new.

3. **An untouched sheet that's pasted takes the quotes off a name or a reason.**
   - Input: release a weapon named `"Lucky"`, with the quotes. In a draft, set Sword's damage to 11 with the reason `"Too safe."`, also with the quotes. Download the sheet, and paste its cells with their refs, separated by tabs and with each cell's own quotes left as they are. That's how src/sheet_reader.stet and its tests say that Excel copies them.
   - Right: “This sheet changes nothing”, by rule 16.
   - Seen: the review has two changes, Name `"Lucky"` → `Lucky` and Reason `"Too safe."` → `Too safe.`. Confirming puts that rename in the draft's notes, so a designer who changed some other cell can't import just that. `"Old" Axe` comes through as it should. A reason that opens a quote and never closes it can get the sheet refused, for “more cells than the header”.

### For the owner to decide
These all follow README.md and NOTES.md, but could hurt someone.
- **Lost fights can be folded with no sign of them.** When Sword could no longer beat eight creatures, the notes showed five, and “Show Sword's 6 other matchups”. A player could take the five for all of them.
- **An edit and its reason vanish with no warning if another patch retires the entry.** I drafted Longbow at 11 and then released its retirement. The draft had no note and no warning.
- **Changing a cell back in a sheet doesn't undo its import.** I downloaded Sword at 14, imported it at 13, and then imported the same sheet with 14 again. The draft stays at 13, and the review lists that as kept.
- **A letter from another alphabet makes a second name.** `Sword` with a Cyrillic `о` was released beside Sword.
- **On a phone, the edit form's box may show only two of its five matchups** until it's scrolled, since its height is fixed and its lines wrap. That was at 375 pixels, with lines that say “Together with the edit to Troll”.
