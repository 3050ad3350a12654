# Chemistry Computing Budget

This page is for a quantum chemistry group whose computer hours are about to expire. You give it the
reactions that you want to compare, your methods and the timings of past jobs. It chooses a method
and a core count for each calculation, so that the hours that are left give results that can be
compared. It runs with no server, and keeps your lab in the browser's storage.

A *calculation* is one molecule by one method. A *comparison* is a set of reactions whose molecules
all need the same method. The allowance is counted in core-hours, which the page writes as "h".

## Run it

It's written in Stet, whose pages are experimental, and it has only been tried in Chromium.

    stet run --watch    # serves it at http://127.0.0.1:8080, with Node 22.15 or later
    stet test           # runs the tests, some of them in Chromium
    stet prove          # proves the claims
    stet release        # writes the site to site/dist

## Make a first plan

1. The first visit shows an example, whose timings are invented. Choose **Start your own**, and then
   **Replace**.
2. Choose **Edit allowance**, and set the allowance to `1000` and the reserve to `50`. Leave the
   last day and the machine's limits as they are.
3. Under **Methods**, add `CCSD(T)` with a textbook power of `7`, and then `MP2` with `5`. The most
   accurate method goes first.
4. Under **Timings**, choose **Paste timings**, and add these past jobs. A row holds the molecule,
   its formula if it's new, the method, the cores, the wall time in hours, and perhaps an outcome.

       water, H2O, CCSD(T), 1, 0:30
       dimer, (H2O)2, CCSD(T), 1, 30
       dimer, , MP2, 1, 2

   The page lists the two molecules that it has made. Close the list.
5. Under **Plan**, add the comparison `Two waters` with the reaction `2 water -> dimer`, and then
   `Three waters` with `3 water -> (H2O)3`. Both are planned by CCSD(T), and they share water's job.
6. **Jobs** now lists water for 1 h, the dimer for 30 h, and (H2O)3 on 16 cores for 898 h. The last
   has a "?", which marks it as uncertain, since nothing so large has been timed.
7. Choose **Mark submitted** on the dimer's row, and save the form. Running now shows 30 h.
8. Say that the job takes longer than planned. Paste its timing, which ends it.

       dimer, , CCSD(T), 1, 45, Finished

   Spent is now 45 h, and the estimate for (H2O)3 has risen too far to fit. The page replans, and a
   bar says "Downgraded Three waters CCSD(T) → MP2". Choose **Accept plan** to clear it.

To say what matters most, drag a comparison to the top, or click a method to pin the comparison at
that method or better.

## What is proved

These hold for every lab. The hours in them are the page's own estimates, and nothing can show that
an estimate is right. That's what the marks and the reserve are for.

These are proved of the plan, in [plan.stet](site/src/rules/plan.stet):

- **A comparison has one method.** Each of its molecules has a result, a running job or a planned
  job by that method, which is never below its roughest useful one.
- **A shared calculation is planned once.** No job is planned if it's running, has a result, or is
  needed by no planned comparison.
- **The plan fits.** The spent, running and planned hours and the reserve stay within the allowance.
  If the spent and running hours have already broken that, no jobs are planned.
- **Nothing that fits is dropped.** A comparison is only dropped if, by each useful method, the jobs
  that it lacks would cost more than the plan leaves, or one of them can't be run. So one that needs
  no new job is never dropped. A job can't be run if its method has no completed timing, or if even
  on the most cores it would take over 80% of its time limit or of the time left.
- **A planned job can run.** It has no more cores than the machine allows, and is estimated to end
  before its time limit and before the allowance expires.
- **A job's own timings are believed.** No job is planned at less work than that calculation has
  already taken, unless it hung.
- **Each running job holds its hours once.** It holds its current estimate on its own cores, up to
  its own time limit, and is flagged just when the estimate is more than that limit. If its method
  has no completed timing, it holds the whole limit.
- **An estimate is marked as uncertain for just two reasons.** Either its molecule is larger than
  any that its method has completed, or a failed job of that calculation was more work than both the
  curve's figure and its completed timings.

These are proved of the rest, in the other files of [site/src/rules](site/src/rules):

- **A calculation never has two results, two running jobs or one of each.** An edit, a paste or a
  merge that would break this is refused. For a saved lab, it's checked each time that it's read.
- **The hours spent are those of the Finished, Failed and Hung timings,** each counted once and
  rounded up. A corrected timing replaces its old charge, and deleting one removes no other.
- **A new timing with one of those outcomes ends its running job,** and no other timing ends a job
  or brings one back. That other edits end none is only tested. Taking a job back removes just that
  one, and charges nothing. Submitting is only refused for a calculation that's running, done or
  deleted.
- **Each row that a paste skips has a timing of its own,** and if every row can be given one, every
  row is skipped. Finding the timings that fit a row, and handing the other rows on to be added, is
  only tested. A paste keeps the timings that were there. Its receipt counts the new ones, and lists
  just the molecules that it made, each with no more than three like it.
- **A merge is whole, or changes nothing.** It happens just when the two molecules have the same
  atoms and charge, they and the counts of what would move are as you agreed, and no method has a
  result or a running job for both. The one that stays takes the other's place in every timing,
  running job and reaction, and nothing else in those changes but a timing's past. Nothing
  refers to the one that's gone, and the hours spent stay the same.
- **A job keeps its formula.** A molecule's atoms or charge only change once you've agreed for as
  many timings and running jobs as it has. No other change to a molecule needs that agreement.
- **A figure that includes an uncertain estimate is marked.** That covers prices, the extra hours
  that a method would need, each job's row, their total, the hours that sharing saves, and Running
  and Free. The hours under Planned include none.
- **Losses are listed.** That covers each comparison that has been dropped or downgraded since it
  was accepted. Recording what was accepted is only tested.
- **A file is checked each time that it's opened.** Its reserve is within its allowance, and each
  comparison has reactions with two sides. Its molecules' names aren't empty, and pass the form's
  tests for a name that's taken or reads as an equation. Taking a new id never overflows.

"Once" means once for each record, since the page can't tell that two records are one real job.

## What is only tested

The proofs don't rule out a crash or a hang, and don't cover what the page draws or saves. Any rule
that isn't listed above is only tested, and these matter most:

- **The search for methods is only tested,** against trying every plan for up to four comparisons
  and six methods. Its answer is checked on every call, so the proofs would also hold for a plan
  that ignored the pins or the order, or never bought a better method.
- **The amounts are only tested.** Estimates are compared with a plain model on random labs. The
  curves, the prices, the extra and saved hours and the time left have their own tests, and so do
  the marks on Reserve and on how far the running jobs would go over.
- **Reading is only tested,** for formulas, equations, names, times and sheets.
- **That pasting a sheet again charges nothing is only tested.** One sheet grows through random
  corrections, renames and merges, and is pasted again after each.
- **That good edits are accepted, and leave a sound lab, is only tested.** Random edits are compared
  with a plain ledger, and the lab's file is opened after each.
- **The screens, the forms, saving, Undo and working in two tabs are only tested.** So is the
  example above, and that planning doesn't panic on small labs with any numbers that the forms take.

## Rules and limits

### Molecules and equations

- An equation or a pasted row can call a molecule by its name or by its formula. Co and CO can't
  both be names.
- A charge above one needs a caret, so `Ca^2+` is one atom and `Ca2+` is two.
- `H+` and `1/2 O2` can't be written. In an equation, `2H2O.H2SO4` is two of a cluster.
- A search on Molecules or Jobs also finds any part of a formula, whether it's typed plainly, as in
  `SO4^2-` or `.2H2O`, or with subscripts and superscripts.

### Estimates

- A molecule's size is its number of electrons. The page knows nothing of memory.
- Each method's cost follows a power law, which is fitted to its completed timings and raised if it
  would pass under its largest molecule's. Beyond that molecule, it grows at least by the method's
  textbook power. Each job is rounded up to a whole core-hour.
- A calculation's own timings outrank the curve if they're more work, which is time on one core by
  Amdahl's law.
- A job that failed or hung is planned again. A failure can raise its own calculation's estimate,
  but moves no curve. A job that hung has no effect on any estimate.
- A job gets the fewest cores, of 1, 2, 4 and so on up to the machine's most, that end it within 80%
  of its time limit, or of the time left if that's less.

### The plan

- The hours go to the running jobs first, and then to the pins. Then each comparison that fits gets
  a place, from the top of the list. The spare hours buy better methods, evenly or from the top.
- The allowance outranks a pin. One that can't be met is flagged, and gets as near as it can. If
  there are several, they go up evenly, however the spare hours are spent.
- A price counts only what's left to submit. With nothing left, it says "Running" until all the
  results are in. A reaction shows what's running or done by its comparison's method.
- The extra hours that a method would need assume that the other comparisons stay as they are.
- On a large lab the search may give up, and the page then says so. Even then no comparison could go
  up by itself, but hours that a pin needed may have gone to others.

### Accepting a plan

- Every change replans at once. The bar lists what has been dropped, downgraded, upgraded or
  restored since you last accepted a plan. Deleting a method forgets that it was accepted.
- The first method that the page shows for a new comparison counts as accepted, so losing it is
  always listed. That holds even if passing time brought it, which is saved at once and gives you
  nothing to undo. Undo only forgets a first method when it takes back the change that brought it.
- A comparison stops being new when you accept a plan, even one that drops it.

### Running jobs

- You can mark one job as submitted, with its cores and its time limit. Or you can mark all that
  match the table's search and filter, with the plan's cores and the lab's limit.
- You can also record a job that isn't in the plan. It needn't fit the allowance or the machine.
- A submitted job counts as running until it's ended or taken back, even while it queues and even if
  no comparison needs it. The machine's limits and the last day don't affect it. The page assumes
  that jobs start at once and run side by side, and doesn't know how long one has run.
- The plan counts on a running job as it does on a result. It does so even if the job would exceed
  its limit, of which only Jobs warns, or outlast the last day, of which nothing warns. Jobs also
  warns of a running job that no planned comparison needs.
- An uncertain running job marks Running, Free and the extra hours that a method would need. It
  marks Reserve once the running jobs take some of that.
- A molecule or a method can't be deleted while it has a running job.

### Pasting timings

- A row's outcome is Finished, Failed, Hung, Earlier result or Timing only. A row with no outcome is
  Timing only, so its job stays running. Slurm's COMPLETED is Finished and its TIMEOUT is Failed,
  but its CANCELLED and OUT_OF_MEMORY are refused.
- Times are in hours, so `14:30` is hours and minutes, and not squeue's minutes and seconds.
- A sheet needn't have a header. If it has one, the paste is refused unless that reads, in any
  capitals: Molecule or Name; Formula; Method; Cores; Wall time, Time or Hours; and perhaps Outcome
  or State. The page names the first heading that's wrong or missing. A first row that isn't a job
  is taken for a header if it has any of those headings, or starts with five cells of words.
- The rows count in order, so an Earlier result is refused above the row that ends its job.
- A new name makes a new molecule, since isomers are common. The new molecules are listed until you
  close the list. Each comes with the three oldest that have the same atoms and charge, and a count
  of the rest.
- The page says how many timings it added, how many rows it skipped and how many jobs it ended. One
  Undo takes back the whole paste.
- Thousands of new molecules are slow to paste. It takes about a second for 1,000, and half a minute
  for 6,000.

### Pasting a sheet again

A row is skipped if one of the lab's timings stands for it, and then it makes no molecule and ends
no job. Every other row is added. So you can keep pasting one growing sheet.

- A timing stands for its row as it is now, and as it was before each correction. The row may have
  any name or formula that the molecule has had meanwhile, by an edit or a merge, and any name that
  the method has had. That's kept in files too, even if the old molecule or method is deleted.
- Each timing stands for just one row, and as many rows are skipped as can be. If there's a choice,
  the lower rows are the new ones, so keep new rows at the end.
- A new job that's just like a timing, as that is or was, is taken for it. To have it charged, paste
  it together with that timing's row, or enter it in the form.
- A new row goes by today's names. Under a molecule's old name it needs a formula, and it makes that
  molecule anew.
- A deleted timing's row is charged again, so take it out of the sheet too.
- A row that's changed in the sheet alone is another job, and so is one that has only part of a
  correction. Correct the timing on the page first.
- A timing that was changed in an early version of the page doesn't know what it was. Its row is
  charged again, unless you bring that up to date in the sheet.

### Merging molecules

If one molecule has two names, such as vesi and water, choose **Merge** on its row under Molecules.
The page never merges by itself.

- You choose among the others with the same atoms and charge, however their formulas are written. If
  there's just one, it's filled in. The one that you choose keeps its name and formula.
- Before you agree, the page says how many timings, running jobs and reactions would move. A
  reaction counts once, however often it has the molecule. One Undo takes the merge back.
- If both have a result or a running job by one method, the page lists those methods. It says what
  to change so that spent hours stay charged, but doesn't choose which result or job to keep.
- Timings that are just alike are all kept, and no timing that moves ends a job. So a job whose
  failure was entered under the other name is both spent and running, until you take it back.

### Saving, Undo and other tabs

- Undo keeps 100 changes.
- A form isn't saved if another tab has changed its record since it opened. A tab from an earlier
  version can't save once a newer one has, and says so. Reload such a tab.
- A browser that's killed can lose about its last minute of changes. The menu saves the lab to a
  file.
- A file isn't opened if it has anything that a form would refuse. The page says what's wrong with a
  name, the reserve or a comparison's reactions. A file with a bad formula, a number out of range or
  two results for one calculation is refused without saying which.
- A lab that's already in the browser only has to hold together. If a form would refuse some of it,
  it's kept so that you can mend it, and saving it to a file gives a warning until then.
- If the lab in the browser can't be read, the example takes its place. Each such text has its own
  warning, which offers it as a file, exactly as it was stored, until you discard it.
- No record can be added once the ids reach 2⁵³.

## The code

- [site/src/rules](site/src/rules) has no vars or views. Start at `lab.stet`, and go on to
  `estimate.stet`, `search.stet` and `plan.stet`. For pasting, start at `timing_sheet.stet`.
- [site/src/state.stet](site/src/state.stet) derives the plan from the lab, and makes every change.
  [site/src/state](site/src/state) has the clock, the saved lab and the texts that can't be read.
- [site/src/views](site/src/views) has the screens, each beside its tests. The tests' shared helpers
  are in `pages.tests` and `rules/helpers.tests`.
