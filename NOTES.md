# Notes

## Open questions
None.

## Rules that always hold
Who may see and do what:

| | Read released notes and numbers | Follow | See drafts | Edit drafts | Preview and release | Manage people |
|-|-|-|-|-|-|-|
| Visitor | yes | | | | | |
| Player | yes | yes | | | | |
| Designer | yes | yes | yes | yes | | |
| Producer | yes | yes | yes | | yes | |
| Admin | yes | yes | yes | yes | yes | yes |

1. Armor comes off every hit, and the hits to win are the fewest whole hits that use up a creature's health.
2. Every number that a patch changes is in its notes.
3. Every matchup whose hits change is in the notes, under an edit that caused it, even if the other side wasn't edited. When both sides were edited, it's under each edit that pushed it the way that it went, alone or on top of the other. If both did, it says so. But a matchup whose sides are both added, or both retired, is under each of them with no mark. It counts once in the totals.
4. A matchup whose hits don't change is never in the notes.
5. Players never see a draft, as a sheet or otherwise.
6. A release is refused if the draft has been edited since that producer's preview, even if the edit was undone.
7. What's released is what the producer previewed, so a release is also refused if another patch has come out since.
8. Numbers and notes come out together, and a released patch is never changed or removed. That includes what its notes say, whatever later versions of the app do, but not the order of an entry's matchups or how many show at first.
9. Only I can change what I follow.
10. Only an admin may both edit and release. That goes by the role that someone has now.
11. Released notes are public, and need no account.
12. On a machine that has never built the app, README.md's start command, `stet build` and `stet test` each work the first time.
13. No release takes the game over its limits, which are 200 weapons and 400 creatures, not counting retired ones. Within them every draft, preview, patch and catch-up opens. Where the live game is already over a limit, its live count is the limit for that kind.
14. A stray space, an invisible character or an accent that's typed as two characters in place of one never becomes a new rename.
15. An import makes exactly the changes that its review showed, all of them or none.
16. A sheet that's downloaded and imported untouched changes nothing, whatever has happened in between.
17. No matchup is listed above a bigger one.
18. A draft, its preview and the patch that's released from it list an edit's matchups in the same order.
19. An import never clears the warning about another patch from an edit that's still in the draft.
20. A fight that goes to or from “can't win” is never folded away without being counted on the screen.

## Other rules
### The game
- A weapon whose damage is no more than a creature's armor can't win.
- Damage and armor are whole numbers from 0 to 9,999,999, and health is from 1. A name has up to 40 characters, and a reason up to 500.
- Adding, retiring or renaming an entry is an edit too, and matchups that begin or end with it are listed under it. A weapon can't become a creature, or the reverse.
- **A name** is judged as players read it, so extra spaces, the kind of space, invisible characters and how an accent is typed are *strays*. In this order:
  - A form shows a name with one space for each run of spaces, tabs and line breaks, and none at the ends. Typing the draft's name with other such spacing leaves it as it is, even if it's unreleased.
  - A new or changed name is refused at its field if nothing in it can be seen, or it has any of U+202A to U+202E or U+2066 to U+2069. An entry that already has such a name can still be edited or retired.
  - A name that differs from the live one only by strays is saved as the live one (rule 14), even if another patch gave it that name after the edit. So taking U+202E out of a live name needs another change too. A change of case is a rename. A stray rename that an older build saved stays until its entry is saved again.
  - No two weapons, or two creatures, are released with names that differ only by strays or case. But U+FFFC and U+2800, though invisible, can make a name different here.

### Drafts and releases
- Several drafts can be open, and any designer can edit or discard any of them.
- A draft holds only the numbers that it changes, and the rest follow whatever is released meanwhile.
- **The warning about another patch** names each *overtaken* edit in a draft and its preview. That's an edit or a retirement that still changes something, and whose entry another patch has changed since, even if a later patch changed it back. Saving its form clears the warning, and so does anything that removes the edit. Otherwise an import keeps it (rule 19). If the patch comes out while a designer is typing in that form, their first Save is stopped, and the typing stays.
- Saving a form just as it was isn't an edit, unless it clears that warning, or drops an edit that another patch has since made too, or an older build's stray rename. A new title, summary or reason is one.
- A new weapon's form starts with damage 10, and a new creature's with health 20 and armor 0.
- With Retire ticked, the name and numbers in the form don't matter, and the retirement is saved with its reason.
- **Escape** asks before dropping a sheet, or a change in a form for an entry or for the title and summary. Declining, or Escape again, goes back with nothing lost. An untouched form closes at once, and Cancel never asks.
- An add is refused if it would leave the draft's game over the limit for that kind. The message gives the limit, and the typing stays. A draft can still go over, by another patch's release or by undoing a retirement. It can then be used in every way but released, and it and its preview say which kind is over, and by how many.
- A draft that changes nothing can't be released.
- Patches are numbered from 1 in the order of their release.

### Reading the notes
- A player can follow whatever is in the game now. “For you” shows a patch's effects on those, whoever was edited.
- An older patch links to a catch-up, which compares it with the live game. So a change that was later reversed isn't in it.
- From 360 pixels wide, each number in a Matchups grid can be scrolled into view beside its weapon's name and under its creature's. Both stay in view as it scrolls, and a long one wraps.
- Every list of changed matchups has one order, on any screen. The biggest changes are those to or from “can't win”. Next are those from one number of hits to another, by the larger number divided by the smaller, with no rounding. Last are fights that begin or end, even if they can't be won. Ties go by the opponent's name.
- A list comes up with its five biggest, and a button under them shows the rest. A line above that button says how many of the rest can't be won any more, and how many can now be won. It leaves out a count of zero, and doesn't count a fight that begins or ends.
- But an entry that's itself being added or retired lists all of its matchups by name. Outside its form, they're all folded if there are more than four.

### Sheets
README.md says how to use them, and has the rules for quotes and apostrophes.
- A download has weapons first and then creatures, each by name as in the notes. A draft's has its retirements and reasons, and a patch's has neither. Excel shows its accents, and runs no cell as a formula.
- The header comes first, in any order and case, and needs only kind and name. Unknown columns are ignored, and so is a row with nothing in the known ones. The case of a kind, a yes or a no doesn't count.
- Spaces around an unquoted cell don't count. But one beside a quoted cell gets the sheet refused, except that with tabs, one after the closing quote makes the quotes part of the cell.
- In a row with a ref, a changed name is a rename. A name that differs from the downloaded one only by strays isn't changed, and nor is a reason whose line breaks are written another way. If the entry is neither live nor in this draft, the row is skipped if it's untouched, and otherwise is a problem.
- A row without a ref goes to the entry that has that kind and name in the draft before the import, or failing that to one that the draft retires. It never renames it, and it's a problem if two entries fit. With no match it's an add, and needs all its numbers.
- A row that changes something follows the rules of that entry's form, apart from clearing the warning. So the name and numbers of an entry that ends up retired don't apply, and a reason goes when its edit does.
- Repeated names and the limits are judged on the result as a whole. A repeated name is a problem for each row that changes an entry with that name. Only an import that adds a kind is refused for that kind's limit, and taking back a retirement isn't an add.
- Besides what a form refuses, these are problems: text that can't be read as a sheet, a known column that's there twice, a row with more cells than the header, a damaged ref, a number that isn't plain digits or is in the other kind's column (even in a retirement), and two rows for one entry. With any problem, nothing can be imported.
- A review shows how many entries are added, changed and retired, each change from the draft's value to the new one, the ignored columns, and the first 100 problems with how many more. It warns of each change to a cell whose value in the draft is no longer the downloaded one, and confirming takes the sheet's. It lists each untouched cell that differs from the draft as kept.
- If the draft is edited or a patch comes out after a review, confirming is refused, and the same sheet is reviewed again.
- An import is one edit of the draft. One that changes nothing says so, and is no edit.
