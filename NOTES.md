# Notes

## Open questions
None.

## Rules that always hold
Who may see and do what:

| | Read released notes and numbers | Follow | See drafts | Edit drafts | Preview and release | Manage people |
|-|-|-|-|-|-|-|
| Visitor | yes | | | | | |
| Player | yes | yes | | | | |
| Designer | yes | yes | yes | yes | | |
| Producer | yes | yes | yes | | yes | |
| Admin | yes | yes | yes | yes | yes | yes |

1. Armor comes off every hit, and the hits to win are the fewest whole hits that use up a creature's health.
2. Every number that a patch changes is in its notes.
3. Every matchup whose hits change is in the notes, under an edit that caused it, even if the other side wasn't edited. When both sides were edited, it's under each edit that pushed it the way that it went, alone or on top of the other. If both did, it says so. But a matchup whose sides are both added, or both retired, is under each of them with no mark. It counts once in the totals.
4. A matchup whose hits don't change is never in the notes.
5. Players never see a draft, as a sheet or otherwise.
6. A release is refused if the draft has been edited since that producer's preview, even if the edit was undone.
7. What's released is what the producer previewed, so a release is also refused if another patch has come out since.
8. Numbers and notes come out together, and a released patch is never changed or removed. That includes what its notes say, whatever later versions of the app do, but not the order of an entry's matchups or how many show at first.
9. Only I can change what I follow.
10. Only an admin may both edit and release. That goes by the role that someone has now, so a designer whom an admin makes a producer may release a draft that they edited.
11. Released notes are public, and need no account.
12. On a machine that has never built the app, README.md's start command, `stet build` and `stet test` each work the first time.
13. No release takes the game over its limits, which are 200 weapons and 400 creatures, not counting retired ones. Within them every draft, preview, patch and catch-up opens. Where the live game is already over a limit, its live count is the limit for that kind, so that it can still be patched.
14. A stray space, an invisible character or an accent that's typed as two characters in place of one never becomes a new rename.
15. An import makes exactly the changes that its review showed, all of them or none.
16. A sheet that's downloaded and imported untouched changes nothing, whatever has happened in between.
17. No matchup is listed above a bigger one.
18. A draft, its preview and the patch that's released from it list an edit's matchups in the same order.
19. An import never clears the warning about another patch from an edit that's still in the draft.
20. A fight that goes to or from “can't win” is never folded away without being counted on the screen.

## Other rules
- A weapon whose damage is no more than a creature's armor can't win. There's no least damage for a hit.
- Damage and armor are whole numbers from 0 to 9,999,999, and health is from 1.
- A new weapon's form starts with damage 10, and a new creature's with health 20 and armor 0.
- Adding, retiring or renaming a weapon or a creature is an edit too. Matchups that begin or end with it are listed under it.
- With Retire ticked, the name and numbers in the form don't matter, and the retirement is saved with its reason.
- A weapon can't become a creature, and no two weapons, or two creatures, are released with the same name. Case, extra spaces and invisible characters don't make a name different.
- A new or changed name is refused at its field if it has nothing but spaces and invisible characters, or has any of U+202A to U+202E or U+2066 to U+2069. That comes before the next rule. Names that are already saved stay, and their entries can still be edited or retired.
- If a typed name differs from the entry's live name only by extra spaces, the kind of space, invisible characters or how an accent is typed, the entry keeps its live name, and the rest of the form is saved as if that had been typed. So it does if another patch has since given it a name that differs from the draft's only in those ways. A change of case is a rename.
- So taking U+202E out of a live name isn't a rename. Mending it takes another change too, such as of case.
- A form shows a name as players read it, with one space for each run of spaces, tabs and line breaks, and none at the ends. Typing the draft's name with other such spacing doesn't change it, even if it hasn't been released.
- Two things can still read as “Sword → Sword”, so that what's saved reads as it did: a stray rename that a draft held before rule 14, until its form is saved again, and a catch-up across a rename and a rename back that has a stray space.
- Several drafts can be open, and any designer can edit or discard any of them.
- A draft holds only the numbers that it changes. The rest follow whatever is released meanwhile, and an edit to something that has since been retired is dropped.
- A draft and its preview warn when another patch has changed an entry since it was edited or retired there, even if a later patch changed it back. Saving its form again, or undoing the edit, clears the warning. An edit that no longer changes anything gets none.
- If a patch changes an entry while a designer is typing in its form, their first Save is stopped, and what they typed stays.
- In the forms that add an entry, edit one, or set the title and summary, Escape asks before dropping anything that has been changed. Declining, or Escape again, goes back to the form with all its typing. An untouched form closes at once, and Cancel never asks.
- Saving a form just as it was isn't an edit, unless it clears that warning, or drops an edit that another patch has since made too, or a rename by a stray space that an older build saved. A new title, summary or reason is one.
- An add is refused if it would leave the draft's game over the limit for that kind. The message gives the limit, and the typing stays.
- A draft can still go over, by another patch's release or by undoing a retirement. It can then be opened, changed, previewed and discarded, but not released. It and its preview say which kind is over, and by how many.
- A draft that changes nothing can't be released.
- Patches are numbered from 1 in the order of their release. A mistake is put right by another patch.
- Everyone who joins is a player, until an admin gives them another role.
- Until the first patch is out, a designer can start a draft that holds a sample game.
- From 360 pixels wide, each number in a Matchups grid can be scrolled into view beside its weapon's name and under its creature's. Both stay in view as it scrolls, and a long one wraps.
- A player can follow whatever is in the game now. “For you” shows a patch's effects on those, whoever was edited.
- An older patch links to the sum of all those since. That compares the two ends, so a change that was later reversed isn't in it.

### Lists of changed matchups
These go for a patch's notes, old or new, “For you”, a catch-up, a history, a draft, a preview and the edit form.
- The biggest changes are those to or from “can't win”. Next are those from one number of hits to another, by the larger number divided by the smaller, with no rounding. Last are fights that begin or end, even if they can't be won. Ties go by the opponent's name.
- A list comes up with just its five biggest, however many edits the screen has. The rest are still in the notes, by rule 3, and a button under the five shows them.
- A line above that button says how many of the rest can't be won any more, and how many can now be won. It leaves out a count of zero, and doesn't count a fight that begins or ends.
- An entry that's itself being added or retired lists all of its matchups by name. Outside its form, they're all folded if there are more than four.

### Downloading a sheet
- Anyone can download a released patch's numbers as CSV, and whoever may see a draft can download its sheet. The columns are kind, name, damage, health, armor, retire, reason and ref. Weapons come first, then creatures, each by name as in the notes.
- A draft's sheet has its retirements and reasons, and a patch's has neither.
- Excel shows its accents, and runs no cell as a formula. A cell that it would run or convert gets a ' before it, which an import takes off. A leading ' that a download wouldn't have added stays.
- A ref ties a row to its entry as downloaded. It never expires, and works in any draft.

### Importing a sheet
- Whoever may edit a draft can choose a UTF-8 file or paste cells, separated by commas, semicolons or tabs. A sheet has up to 5,000,000 bytes, and 5,000 rows besides its header and blank rows.
- The header comes first, in any order and case, and needs only kind and name. Unknown columns are ignored, and so is a row with nothing in the known ones. Spaces around a cell don't count, and nor does the case of a kind, a yes or a no.
- In a row with a ref, only the cells changed since the download apply, and a changed name is a rename. A name that only looks like the downloaded one isn't changed, and nor is a reason whose line breaks are written another way. If the entry is neither live nor in this draft, the row is skipped if it's untouched, and otherwise is a problem.
- An untouched name or reason keeps its own quotes in a paste, even unmatched ones. README.md has the rule for a changed one. With tabs between the cells, a cell that has both a tab and a line break is a problem unless it was downloaded so, since unmatched quotes may have run two rows together.
- A row without a ref goes to the entry that has that kind and name in the draft before the import, or failing that to one that the draft retires. It never renames it, and it's a problem if two entries fit. With no match it's an add, and needs all its numbers.
- An empty cell, a missing column or a missing row leaves that part alone. Retire “no” takes back a retirement.
- A row that changes something follows the rules of that entry's form. So the name and numbers of an entry that ends up retired don't apply, and a reason goes when its edit does. But by rule 19 it clears the warning about another patch only if it leaves the entry with no edit.
- Repeated names and the limits are judged on the result as a whole. A repeated name is a problem for each row that changes an entry with that name. Only an import that adds a kind is refused for that kind's limit, and taking back a retirement isn't an add.
- Besides what a form refuses, these are problems: text that can't be read as a sheet, a known column that's there twice, a row with more cells than the header, a damaged ref, a number that isn't plain digits or is in the other kind's column (even in a retirement), and two rows for one entry. With any problem, nothing can be imported.
- Nothing is saved until a review is confirmed. It shows how many entries are added, changed and retired, each change from the draft's value to the new one, the ignored columns, and the first 100 problems with how many more.
- The review warns of each change to a cell whose value in the draft is no longer the downloaded one, and confirming takes the sheet's. It lists each untouched cell that differs from the draft as kept.
- If the draft is edited or a patch comes out after a review, confirming is refused, and the same sheet is reviewed again.
- An import is one edit of the draft. One that changes nothing says so, and is no edit.
- Escape asks before dropping a sheet, and Cancel doesn't.
