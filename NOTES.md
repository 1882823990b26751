# Notes

## Open questions
- A live name that has U+202E in it can't be mended by just taking that out, since the entry then keeps its live name. It takes another change too, such as of case. Should taking out one of those characters count as a rename?
- Three things can still read as “Sword → Sword”: a stray rename that a draft held before rule 14, until its form is saved again; a catch-up across a rename and a rename back that has a stray space; and an accent that's typed as two characters in place of one. The first two are kept so that what's saved reads as it did. Should any of them be dropped?

## Rules that always hold
Who may see and do what:

| | Read released notes and numbers | Follow | See drafts | Edit drafts | Preview and release | Manage people |
|-|-|-|-|-|-|-|
| Visitor | yes | | | | | |
| Player | yes | yes | | | | |
| Designer | yes | yes | yes | yes | | |
| Producer | yes | yes | yes | | yes | |
| Admin | yes | yes | yes | yes | yes | yes |

1. Armor comes off every hit, and the hits to win are the fewest whole hits that use up a creature's health.
2. Every number that a patch changes is in its notes.
3. Every matchup whose hits change is in the notes, under an edit that caused it, even if the other side wasn't edited. When both sides were edited, it's under each edit that pushed it the way that it went, alone or on top of the other. If both did, it says so. But a matchup whose sides are both added, or both retired, is under each of them with no mark. It counts once in the totals.
4. A matchup whose hits don't change is never in the notes.
5. Players never see a draft.
6. A release is refused if the draft has been edited since that producer's preview, even if the edit was undone.
7. What's released is what the producer previewed, so a release is also refused if another patch has come out since.
8. Numbers and notes come out together, and a released patch is never changed or removed. That includes what its notes say, whatever later versions of the app do.
9. Only I can change what I follow.
10. Only an admin may both edit and release. That goes by the role that someone has now, so a designer whom an admin makes a producer may release a draft that they edited.
11. Released notes are public, and need no account.
12. On a machine that has never built the app, README.md's start command, `stet build` and `stet test` each work the first time.
13. No release takes the game over its limits, which are 200 weapons and 400 creatures, not counting retired ones. Within them every draft, preview, patch and catch-up opens. Where the live game is already over a limit, its live count is the limit for that kind, so that it can still be patched.
14. A stray space or invisible character never becomes a new rename.

## Other rules
- A weapon whose damage is no more than a creature's armor can't win. There's no least damage for a hit.
- Damage and armor are whole numbers from 0 to 9,999,999, and health is from 1.
- A new weapon's form starts with damage 10, and a new creature's with health 20 and armor 0.
- Adding, retiring or renaming a weapon or a creature is an edit too. Matchups that begin or end with it are listed under it.
- With Retire ticked, the name and numbers in the form don't matter, and the retirement is saved with its reason.
- A weapon can't become a creature, and no two weapons, or two creatures, are released with the same name. Case, extra spaces and invisible characters don't make a name different.
- A new or changed name is refused at its field if it has nothing but spaces and invisible characters, or has any of U+202A to U+202E or U+2066 to U+2069. That comes before the next rule. Names that are already saved stay, and their entries can still be edited or retired.
- If a typed name differs from the entry's live name only by extra spaces, the kind of space or invisible characters, the entry keeps its live name, and the rest of the form is saved as if that had been typed. So it does if another patch has since given it a name that differs from the draft's only in those ways. A change of case is a rename.
- Several drafts can be open, and any designer can edit or discard any of them.
- A draft holds only the numbers that it changes. The rest follow whatever is released meanwhile, and an edit to something that has since been retired is dropped.
- A draft and its preview warn when another patch has changed an entry since it was edited or retired there, even if a later patch changed it back. Saving that edit again clears the warning. An edit that no longer changes anything gets none.
- If a patch changes an entry while a designer is typing in its form, their first Save is stopped, and what they typed stays.
- In the forms that add an entry, edit one, or set the title and summary, Escape asks before dropping anything that has been changed. Declining, or Escape again, goes back to the form with all its typing. An untouched form closes at once, and Cancel never asks.
- Saving a form just as it was isn't an edit, unless it clears that warning, or drops an edit that another patch has since made too, or a rename by a stray space that an older build saved. A new title, summary or reason is one.
- An add is refused if it would leave the draft's game over the limit for that kind. The message gives the limit, and the typing stays.
- A draft can still go over, by another patch's release or by undoing a retirement. It can then be opened, changed, previewed and discarded, but not released. It and its preview say which kind is over, and by how many.
- A draft that changes nothing can't be released.
- Patches are numbered from 1 in the order of their release. A mistake is put right by another patch.
- Everyone who joins is a player, until an admin gives them another role.
- Until the first patch is out, a designer can start a draft that holds a sample game.
- A player can follow whatever is in the game now. “For you” shows a patch's effects on those, whoever was edited.
- A screen that would start with over 10,000 changed matchups folds every list of more than four, as a new or retired entry's always is.
- An older patch links to the sum of all those since. That compares the two ends, so a change that was later reversed isn't in it.
