# Reviews

## 2027-01-09, at a45c543

One small bug was found. None was found in the plan, the hours or a merge.

### What was tried

All of it was on the released site, in Chromium.

- 200 random labs, some with numbers near the forms' limits, against a separate model that tries
  every plan. In them were 81 merges, each undone, 19 refused merges and 33 submissions of every
  job. The methods, the hours and the merged records all matched.
- Odd pastes, dates and numbers, double clicks, Ctrl+Z under a form, and dragging a method.
- Files that were cut short, nested or opened twice, and replacing a lab and getting it back.
- Forms left open while another tab merged, and storage that was full, blocked or unreadable.
- Size. Pasting 10,000 rows took under 2 s. With 600 molecules, a pin took about 1 s for 40
  comparisons and 4 s for 200. With 2,400 molecules in 1,485 reactions it took 14 s.

A tab from before running jobs were tracked wasn't tried.

### Bugs

**1. A file with a bad formula or number is refused without saying what's wrong (minor).**

- **Input:** save the example to a file, change `"formula":"H2O"` to `"formula":"H2o"`, and open it.
- **Right answer:** a message that points to water's formula. README.md says that a file isn't
  opened "if it has anything that a form would refuse, and the page says what that is".
- **What it did:** it said only "That file isn't a lab that this page saved." So it did for
  `"power":11`, for `"max_cores":0`, and for two results of one calculation. A reserve that's too
  large is named. Nothing is lost.

### For the owner to decide

These aren't counted as bugs, but each could hurt a user. The small lab is the one in the merge
ticket, where H40 is planned on 2 cores for 87 h.

1. **A corrected timing is charged again when its sheet is pasted again.** In the small lab, submit
   H40, paste `H40,,M,2,72,TIMEOUT`, change that timing to Hung, and submit H40 again. Now paste the
   same row. Spent goes from 144 h to 288 h, and the job that's really running is ended and planned
   anew. The only sign is "Added 1 timing" and "1 job ended". README.md's limits don't list this.
2. **A merge can leave one job both spent and running, with no warning.** Submit H40, paste its
   failure under the other name as `big,,M,2,72,TIMEOUT`, and merge big into H40. Spent is 144 h,
   Running is 144 h, and Join counts on the dead job, so it isn't listed to run again. Pasting the
   row as H40 is skipped, and doesn't end it. README.md says that a moved timing ends no job.
3. **A second, identical failure is skipped** (a listed limit). Submit H40 and paste its TIMEOUT,
   twice over. Spent stays at 144 h where 288 h have gone, and the job stays running.
4. **An old name is charged again,** after a rename as well as after a merge (only that is listed).
   Paste `iso,H40,M,2,40,Finished`, rename or merge iso, and paste the row again. Spent goes from
   80 h to 160 h. The receipt does list iso as new.
5. **The merge's advice can make a sheet unusable.** With a Finished timing under each name, change
   one to Failed as advised, merge, and write the kept name in the sheet. The whole paste is then
   refused, with "Edit its timing instead", though it's the sheet's row that has to change.
6. **A proton can't be entered,** so a protonation can't be written to balance. For
   `ammonia + H+ -> NH4+` the page says that H+ isn't a formula, and the molecule's form says "Mind
   the capitals". A test shows that this is meant, but README.md doesn't mention it.
7. **A search that gives up can break pins that could all be kept** (README.md says so). It did in
   2 of 20 tangled labs with 40 pinned comparisons, and in none of 80 with 30 or fewer. In one, a
   card asked for 3,143 h more, though pinning everything at the best method fitted. The page did
   warn that a better plan may exist.
8. **A running job that can't end before the last day has no warning** (README.md says that the day
   doesn't affect it). With under 24 h left, Join still counts on a job of 43 h.
9. **Two notations are read as something else.** `14:30`, which squeue prints for 14½ minutes, is
   14½ hours, and so 116 h on 8 cores. `[Fe(CN)6]3-` has 313 electrons, for want of its caret (a
   listed limit).
10. **A killed browser loses its last changes** (a listed limit). A timing that was pasted 2 s
    before the kill was gone afterward, with no warning.
