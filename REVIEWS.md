# Reviews

## 2027-01-09, at a45c543

One small bug was found. None was found in the plan, the hours or a merge.

### What was tried

All of it was on the released site, in Chromium.

- 200 random labs, some with numbers near the forms' limits, against a separate model that tries
  every plan. In them were 81 merges, each undone, 19 refused merges and 33 submissions of every
  job. The methods, the hours and the merged records all matched.
- Odd pastes, dates and numbers, double clicks, Ctrl+Z under a form, and dragging a method.
- Files that were cut short, nested or opened twice, and replacing a lab and getting it back.
- Forms left open while another tab merged, and storage that was full, blocked or unreadable.
- Size. Pasting 10,000 rows took under 2 s. With 600 molecules, a pin took about 1 s for 40
  comparisons and 4 s for 200. With 2,400 molecules in 1,485 reactions it took 14 s.

A tab from before running jobs were tracked wasn't tried.

### Bugs

**1. A file with a bad formula or number is refused without saying what's wrong (minor).**

- **Input:** save the example to a file, change `"formula":"H2O"` to `"formula":"H2o"`, and open it.
- **Right answer:** a message that points to water's formula. README.md says that a file isn't
  opened "if it has anything that a form would refuse, and the page says what that is".
- **What it did:** it said only "That file isn't a lab that this page saved." So it did for
  `"power":11`, for `"max_cores":0`, and for two results of one calculation. A reserve that's too
  large is named. Nothing is lost.

### For the owner to decide

These aren't counted as bugs, but each could hurt a user. The small lab is the one in the merge
ticket, where H40 is planned on 2 cores for 87 h.

1. **A corrected timing is charged again when its sheet is pasted again.** In the small lab, submit
   H40, paste `H40,,M,2,72,TIMEOUT`, change that timing to Hung, and submit H40 again. Now paste the
   same row. Spent goes from 144 h to 288 h, and the job that's really running is ended and planned
   anew. The only sign is "Added 1 timing" and "1 job ended". README.md's limits don't list this.
2. **A merge can leave one job both spent and running, with no warning.** Submit H40, paste its
   failure under the other name as `big,,M,2,72,TIMEOUT`, and merge big into H40. Spent is 144 h,
   Running is 144 h, and Join counts on the dead job, so it isn't listed to run again. Pasting the
   row as H40 is skipped, and doesn't end it. README.md says that a moved timing ends no job.
3. **A second, identical failure is skipped** (a listed limit). Submit H40 and paste its TIMEOUT,
   twice over. Spent stays at 144 h where 288 h have gone, and the job stays running.
4. **An old name is charged again,** after a rename as well as after a merge (only that is listed).
   Paste `iso,H40,M,2,40,Finished`, rename or merge iso, and paste the row again. Spent goes from
   80 h to 160 h. The receipt does list iso as new.
5. **The merge's advice can make a sheet unusable.** With a Finished timing under each name, change
   one to Failed as advised, merge, and write the kept name in the sheet. The whole paste is then
   refused, with "Edit its timing instead", though it's the sheet's row that has to change.
6. **A proton can't be entered,** so a protonation can't be written to balance. For
   `ammonia + H+ -> NH4+` the page says that H+ isn't a formula, and the molecule's form says "Mind
   the capitals". A test shows that this is meant, but README.md doesn't mention it.
7. **A search that gives up can break pins that could all be kept** (README.md says so). It did in
   2 of 20 tangled labs with 40 pinned comparisons, and in none of 80 with 30 or fewer. In one, a
   card asked for 3,143 h more, though pinning everything at the best method fitted. The page did
   warn that a better plan may exist.
8. **A running job that can't end before the last day has no warning** (README.md says that the day
   doesn't affect it). With under 24 h left, Join still counts on a job of 43 h.
9. **Two notations are read as something else.** `14:30`, which squeue prints for 14½ minutes, is
   14½ hours, and so 116 h on 8 cores. `[Fe(CN)6]3-` has 313 electrons, for want of its caret (a
   listed limit).
10. **A killed browser loses its last changes** (a listed limit). A timing that was pasted 2 s
    before the kill was gone afterward, with no warning.

## 2027-01-09, at 23b79d8

This second review looked where the first didn't. It found three bugs, none in the hours or a merge.

### What was tried

All of it was on the released site, in Chromium.

- Moving the clock on between changes, and five time zones and browser languages.
- The tables' searches and filters, the CSV, reordering by keyboard, and the chart at the limits.
- 186 screens after random edits, Undo and Redo, each against a fresh load. They all matched.
- Chemists' notations in equations, sheets' headers and quoted cells, and pastes of many conformers.
- Undo in a tab that was frozen, or reached by Back, while another tab saved. Nothing was lost.
- A tab from before running jobs were tracked (4f1c5ec, built with today's Stet). It doesn't forget
  them, as README.md says it would. It saves nothing, and says that it couldn't.

### Bugs

**1. If passing time gives a new comparison its first method, its downgrade or drop isn't listed.**

- **Input:** in the small lab, set the allowance to 170 and the last day to three days away. Add a
  method L below M (power 3, 100% parallel), paste `H40,,L,1,40`, and make M Join's roughest useful
  method. Add the comparison Pair, `2 H14 -> H28`, which is dropped for lack of hours. Open the page
  at noon on the last day: Join is now too slow, and Pair is planned by M for 33 h. Paste
  `H10,,M,8,18,Hung`.
- **Right answer:** the bar lists "Downgraded Pair M → L". SPEC.md has the group see what was
  downgraded or dropped, and README.md says that a new comparison's first method counts as accepted.
  The bar does list it if you click Top first just before the paste.
- **What it did:** Pair went from M to L with no badge and no line in the bar, and L was saved as
  accepted. Without L, and with a job that hung for 20 h, Pair is dropped and the bar leaves it out.

**2. Searching for a formula doesn't find its molecule.**

- **Input:** in the example, type `H2SO4` or `H2O` in the search on Molecules, and then on Jobs.
- **Right answer:** sulfuric acid, or water, among the rows. Both tables show the formula, and this
  is how it's typed everywhere else on the page.
- **What it did:** both said "No results". Molecules finds only `H₂SO₄`, with subscripts, which
  equations refuse, and Jobs doesn't find even that. Someone who checks for H2O this way and then
  adds vesi gets a second water, with no warning.

**3. A paste of thousands of conformers freezes the page for minutes.**

- **Input:** in the example, paste the rows
  `2sa1dma conf N,(H2SO4)2.(CH3)2NH,ωB97X-D,16,4.5,Earlier result`, for N from 0 to 5,999. (The
  times that were tried ran from 4 to 6 h.)
- **Right answer:** a receipt within seconds. 6,000 rows with different formulas took 24 s.
- **What it did:** the tab hadn't answered after 5 minutes, and was closed. The timings were saved.
  1,000 rows took 4 s, 2,000 took 17 s and 4,000 took 70 s, with a receipt of 300 million
  characters. Up to 300 rows take under a second, so only a large conformer search meets this.

### For the owner to decide

1. **Undo keeps only 100 changes, which nothing mentions.** Before replacing a lab, the page says
   "Undo can bring it back until you reload, or change anything in another tab". After 100 more
   changes it couldn't, and the old lab was gone. That dialog does advise saving a file first.
2. **A sheet's header is skipped unread.** Under `Molecule,Formula,Method,Wall time,Cores,Outcome`,
   the row `dimer–amine,,DLPNO-CCSD(T),60,32,Finished` is taken as 32 h on 60 cores. The charge is
   right, but the estimates move, and the example's Free is 40 h where it should be 383 h. A column
   headed Minutes is read as hours. Neither has a warning.
3. **An unmet pin can ask for three times the hours that it needs.** Set the example's allowance to
   5,000, and the pin "would need 2,927 h more", though 971 h more meets it, by dropping the other
   five comparisons. The legend does say that the figure has the others stay as they are.
4. **Plan counts on a job that's expected to be cut off** (README.md says so). In the small lab,
   submit H40 on 2 cores with a limit of 10 h. Join looks sound, and Free rises from 841 h to 908 h,
   with nothing set aside to run it again. The only warning is on Jobs.
5. **A cluster's leading count means something else in an equation.** `2H2O.H2SO4` is read there as
   two of a new molecule, H₂O·H₂SO₄, and previewed as `2 H₂O·H₂SO₄`. The page does say that the
   reaction doesn't balance.
6. **Co and CO can't both be names.** `Co + CO -> CoCO` is refused with "“CO” could be more than one
   molecule, so use its name", though the lab has neither. A test shows that the refusal is meant.
