# Chemistry Computing Budget

A page for a quantum chemistry group whose computer hours are about to expire. It chooses a method
and a core count for each calculation, so that the hours that are left give results that can be
compared. It runs in the browser with no server, and keeps your lab in that browser's storage.

It's written in Stet, whose pages are experimental, and has only been tried in Chromium.

    stet run --watch    # serves it at http://127.0.0.1:8080, with Node 22.15 or later
    stet test           # runs the tests, some of them in Chromium
    stet prove          # proves the claims
    stet release        # writes the site to site/dist

## Using it

The first visit shows an example, whose timings are invented. Choose **Start your own**, and then:

1. Set the allowance, the reserve, the last day and the machine's limits with **Edit allowance**.
2. Rank your **Methods**, and add or paste **Timings** of past jobs. A method needs a completed one.
3. Under **Plan**, add comparisons by typing reactions, such as `CH4 + 2 O2 -> CO2 + 2 H2O`. Drag
   the important ones to the top, and click a method to pin a comparison at that method or better.
4. Run what's under **Jobs**, mark those jobs as submitted, and enter each timing as it comes in.

Every change replans at once. A bar lists what has been dropped, downgraded or upgraded since you
last chose **Accept plan**. Undo keeps 100 changes, and the menu saves the lab to a file. The extra
hours that a method would need assume that the other comparisons stay as they are.

The first method that the page shows for a new comparison counts as accepted, even if passing time
brought it about. That's saved at once, and gives you nothing to undo. Undo only forgets a first
method when it takes back the change that brought it. A comparison stops being new when you accept a
plan, even one that drops it.

A file isn't opened if it has anything that a form would refuse. The page says what's wrong with a
name, a comparison's reactions or the reserve. A file with a bad formula, a number out of range or
two results for one calculation is refused without saying which. A lab that's already in the browser only has to hold together, so one that came from such a file
earlier is kept, and can be mended in the forms. Until then, saving it to a file gives a warning. No
record can be added once the ids reach 2⁵³.

If the lab in the browser can't be read, the example takes its place. A warning offers that text as
a file, exactly as it was stored, until you discard it. Each such text has a warning of its own.

A pasted sheet needn't have a header. If it has one, the whole paste is refused unless that reads,
in any capitals: Molecule or Name; Formula; Method; Cores; Wall time, Time or Hours; and perhaps
Outcome or State. The page names the first heading that's wrong or missing. A first row that isn't a
job is taken for a header if it has any of those headings, or starts with five cells of words. Times
are in hours, so `14:30` is hours and minutes, and not squeue's minutes and seconds.

A pasted row with no outcome is Timing only, so its job stays running. Slurm's CANCELLED and
OUT_OF_MEMORY are refused.

A pasted row names its molecule as an equation does, by name or by formula. A new name makes a new
molecule, since isomers are common. After a paste, the page says how many timings it added and how
many rows it skipped. It lists the new molecules until you close the list, each with the three
oldest others that have the same atoms and charge, and a count of the rest. One Undo takes back the
whole paste, and the list also mentions merging.

A search on Molecules or Jobs also finds each row whose formula contains what you type, whether
plainly, as `SO4^2-` or `.2H2O`, or with subscripts and superscripts.

A form isn't saved if another tab has changed its record since it opened.

If a molecule has timings or running jobs, the page asks before it changes its atoms or its charge,
since they'd all count for the new formula.

## Pasting a sheet again

A row is skipped if one of the lab's timings stands for it. A skipped row makes no molecule and ends
no job.

- **A timing stands for its row as it is now, and as it was before each correction.** The row may
  have any name or formula that the molecule has had meanwhile, by an edit or a merge, and any name
  that the method has had. That's kept through reloads and in files, even if the old molecule or
  method is deleted.
- **Each timing stands for just one row,** and a deleted one for none. As many rows are skipped as
  can each have a timing of their own. If there's a choice, the lower rows are the new ones.
- **A new row goes by today's names.** Under a molecule's old name it needs a formula, and makes
  that molecule anew.

## Merging molecules

If one molecule has two names, such as vesi and water, choose **Merge** on its row under Molecules.

- **You choose** among the others with the same atoms and charge, however their formulas are
  written. If there's just one, it's filled in. The page never merges by itself.
- **Before you agree,** it names both, and says how many timings, running jobs and reactions would
  move. A reaction counts once, however often it has the molecule.
- **The one that you chose** keeps its name and formula, gets the other's timings and running jobs,
  and takes its place in every reaction, so `vesi + water` becomes `water + water`. Timings that are
  just alike are all kept, and no timing that moves ends a running job. One Undo takes it all back.
- **A merge is refused if, by one method, each of the two has a result or a running job.** The page
  lists those methods, and says what to change under Timings or Jobs so that spent hours stay
  charged. It doesn't choose which result or job to keep.
- **It's also refused** if another tab has changed either molecule, or how much would move, and this
  one hasn't shown that yet.

## Running jobs

- **Submitting.** Mark one job as submitted, with its cores and its time limit, or mark all that
  match the table's search and filter, with the plan's cores and the lab's limit. You can also
  record a job that isn't in the plan. It needn't fit the allowance or the machine, and it counts as
  running while it queues.
- **A running job holds** its calculation's current estimate on its own cores, cut off at its own
  time limit, and marked if that estimate is uncertain. If its method has no completed timing, it
  holds its whole limit, marked. The machine's limits and the last day don't affect it.
- **Held hours come off the allowance** before any pin, whether or not a comparison needs the job.
  Every comparison can count on it as on a result. If the spent and held hours leave less than the
  reserve, no more jobs are planned, but a comparison that needs no more keeps its place.
- **A price** counts only what's left to submit. With nothing left, it says "Running" until all the
  results are in. A reaction shows what's running by its comparison's method, as it does what's
  done.
- **An uncertain running job marks** Running, Free and the extra hours that a method would need. It
  marks Reserve once the running jobs take some of that.
- **Jobs warns** of a running job that no planned comparison needs, and of one that's estimated to
  exceed its time limit. An estimate that just equals the limit doesn't exceed it.
- **A new Finished, Failed or Hung timing ends the job.** A paste takes Slurm's COMPLETED as Finished
  and TIMEOUT as Failed, and says how many jobs it ended. A skipped row, a Timing only, and a
  corrected or deleted timing neither end a job nor bring one back. Taking a job back costs nothing.
- **These are refused:** submitting a calculation that's running or has a result, giving a running
  one a result other than by ending its job, and deleting a molecule or method that has a running
  job.
- **A paste's rows count in order,** so an Earlier result is refused above the row that ends its
  calculation's job.

## How it decides

- **Size** is a molecule's number of electrons.
- **Cost** follows a power law for each method, which is fitted to its timings and raised if it
  would pass under its largest molecule's. Beyond that molecule, it grows at least by the method's
  textbook power. Each job is rounded up to a whole core-hour.
- **A calculation's own timings** outrank the curve if they're more work, which is time on one core
  by Amdahl's law. Failed ones count, and those that hung don't.
- **Cores** are the fewest, of 1, 2, 4 and so on up to the machine's most, that by Amdahl's law end
  the job within 80% of its time limit, or of the time left if that's less.
- **Methods** go to the pins first. Then each comparison that fits gets a place, from the top of the
  list, and then the spare hours buy better methods, evenly or from the top.
- **The allowance outranks a pin.** One that can't be met is flagged, and gets as near as it can.
  If there are several, they go up evenly, however the spare hours are spent.
- **A failed job** is charged and planned again. It moves no curve, and so no other molecule's
  estimate, and a method still needs a completed timing before it can be planned.
- **A job that hung** is charged and planned again too, and has no effect on any estimate.

## Limits

- **The page doesn't know how long a job has queued or run.** It assumes that jobs start at once and
  run side by side, and knows nothing of memory.
- **The plan counts on a running job** that would exceed its limit, of which only Jobs warns, or
  outlast the last day, of which nothing warns.
- **A pasted row that a timing stands for is the same job.** So a new job that's just like a timing,
  as that is or was, is only charged, and only ends a running job, if it's pasted with that timing's
  row, or entered in the form. Keep new rows at the end, or the old row may be the one that's added.
- **A deleted timing's row is charged again,** so take it out of the sheet too.
- **A row that's changed in the sheet alone is another job,** and so is one that has only part of a
  correction. Correct the timing on the page first.
- **Changes from before timings kept their past aren't known.** A row whose timing was corrected,
  renamed or merged back then is charged again, unless it's brought up to date in the sheet.
- **Thousands of new molecules in one paste are slow,** alike or not: about a second for 1,000, and
  half a minute for 6,000.
- **A tab from an earlier version can't save** once a newer one has, and says so. Reload such tabs.
- **A killed browser can lose its last changes,** from about the last minute.
- **Ca2+ is two atoms, where Ca^2+ is one.** A charge above one needs its caret.
- **`H+` and `1/2 O2` can't be written.** In an equation, `2H2O.H2SO4` is two of a cluster. Co and
  CO can't both be names.

## The rules

These must always hold of running jobs:

- A submitted job is counted exactly once: as running until it's ended or taken back, and as spent
  once it's ended. No replan drops it or lists it to run again.
- Whenever a job is planned, the spent, running and planned hours plus the reserve stay within the
  allowance.
- No calculation is running twice, or both running and done.

These must always hold of a paste:

- Pasting a sheet again charges nothing and ends no job, whatever has been corrected, renamed or
  merged since, unless a timing was deleted.
- No new job in a sheet goes uncharged.

These must always hold of a merge:

- It happens whole or not at all, and leaves nothing that refers to the molecule that's gone.
- Only molecules with the same atoms and charge are merged.
- It loses no timing, and leaves the hours spent as they were.

Losing a new comparison's first method must always be listed, however it got that method.

A calculation is one molecule by one method. These are **proved** of the plan for every lab, in
[plan.stet](site/src/rules/plan.stet):

- **One method for a comparison.** Every molecule of a planned comparison has a result, a running
  job or a planned one by that comparison's method. No job is planned that no such comparison needs.
- **Never too rough.** No comparison is planned below its roughest useful method.
- **A shared calculation is planned once.** No calculation is in the plan twice, and none that
  is running or has a result is listed to run.
- **Each running job holds its hours once.** It holds its estimate on its own cores, up to its time
  limit, and is flagged just when the estimate exceeds that limit. If its method has no completed
  timing, it holds the whole limit.
- **The plan fits.** The spent, running and planned hours and the reserve stay within the allowance.
  If what's spent and held has already broken that, no jobs are planned.
- **Nothing that fits is dropped.** A comparison is only dropped if, by each useful method, the jobs
  that it lacks would cost more than the plan leaves, or one of them can't be run. A job can't be
  run if its method has no completed timing, or if even on the most cores it would take over 80% of
  its time limit or of the time left. A comparison that needs no new job is never dropped.
- **A job's own timings are believed.** No job is planned at less work than that same calculation
  has already taken, unless it hung.
- **Uncertain has two reasons.** An estimate is marked exactly when its molecule is larger than any
  that its own method has completed, or a failed job has raised it. A failure raises it by being
  more work than both the curve's figure and that calculation's completed timings.
- **A job can run.** It has no more cores than the machine allows, and is estimated to end before
  its time limit, and before the allowance expires.

The hours in these rules are the page's own estimates. That a planned job's estimate follows its
method's curve, and that the curve fits the timings, is only tested.

The search for methods isn't proved. Its answer is checked on every call: a comparison that doesn't
fit or is too rough is dropped, and one that was left out though it fits is put in. So the proofs
would also hold for a plan that ignored the pins or the order, or never bought a better method.

These are **proved** of the rest:

- **A calculation never has two results, two running jobs or one of each,** whatever is added,
  edited, pasted, merged or opened ([lab.stet](site/src/rules/lab.stet)). For a file or the
  browser's storage, that's checked each time it's read.
- **A new Finished, Failed or Hung timing ends its running job, and no other timing does.** No
  timing brings a job back. Taking a job back removes just that one, and charges nothing. Submitting
  is only refused for a calculation that's running, done or deleted
  ([edits.stet](site/src/rules/edits.stet)). That a paste ends just its new rows' jobs, and that
  other edits end none, is only tested.
- **The hours spent** are those of the Finished, Failed and Hung timings, each counted once and
  rounded up. A new timing adds its own charge, a corrected one replaces its old charge, and
  deleting one removes no other.
- **Each skipped row has a timing of its own,** and if every row can be given one, every row is
  skipped ([pairing.stet](site/src/rules/pairing.stet)). A paste keeps the timings that were there,
  and adds one for each new row ([timing_sheet.stet](site/src/rules/timing_sheet.stet)). Reading the
  sheet, finding which timings could stand for a row, and handing the other rows on to be added, is
  only tested.
- **A paste's receipt** lists just the molecules that it made, and counts the timings that it added.
  It names no more than three like molecules for each. Which those are, and the counts of the rest,
  of skipped rows and of ended jobs, are only tested.
- **A figure that includes an uncertain estimate is flagged.** That covers a molecule's or a
  comparison's price and the extra hours that a method would need
  ([ladder.stet](site/src/rules/ladder.stet)), each job's row, their total and the hours that
  sharing saves ([job_list.stet](site/src/rules/job_list.stet)), and the running and free hours.
  The bar's firm hours include none ([tally.stet](site/src/rules/tally.stet)). The marks on Reserve,
  and on how far the running jobs would go over, are only tested.
- **A job keeps its formula.** A molecule's atoms or charge only change once you've agreed for as
  many timings and running jobs as it has. No other change to a molecule needs that agreement
  ([edits.stet](site/src/rules/edits.stet)). The form's asking is only tested.
- **A merge is whole, or changes nothing** ([merge.stet](site/src/rules/merge.stet)). It happens
  just when the two molecules have the same atoms and charge, they and the counts of what would move
  are as you agreed, and no calculation would end up with more than one result or running job.
  Afterward the first molecule is gone, and nothing refers to it. The second takes its place in
  every timing, running job and comparison, and nothing else in those changes but a timing's past.
  The hours spent stay the same. That a timing keeps the old name, and the form's choices and its
  advice, are only tested.
- **A lab that's opened from a file** has its reserve within its allowance, and reactions with two
  sides in every comparison. Its molecules' names aren't empty, and pass the form's tests for a name
  that's taken or reads as an equation ([lab_file.stet](site/src/rules/lab_file.stet)). This too is
  checked as the file is read. Taking a new id never overflows.
- **Losses are listed.** Each comparison that has been dropped or downgraded since it was accepted
  is listed as Dropped or Downgraded ([changes.stet](site/src/rules/changes.stet)). Recording what
  was accepted, which includes a new comparison's first method, is only tested. Deleting a method
  forgets that it was accepted.

"Once" in these rules means once for each record, since the page can't tell that two records are
one real job. If a job's failure was entered under another name, a merge leaves it both spent and
running until you take it back.

The proofs don't rule out a crash or a hang, and don't cover what the page draws or saves. These are
only **tested**:

- The search keeps the pins and finds the best plan in the order above. It's compared with trying
  every plan, on random problems of up to four comparisons and six methods. On a large one it may
  give up, and the page then says so. Even then no comparison could go up by itself, but hours that
  a pin needed may have gone to others.
- Reading formulas, equations, timings and a sheet's header, and fitting the curves.
- Working out the time until the allowance expires.
- That an estimate is just the most of its curve and its own timings, on the fewest cores, and that
  a job that hung moves none. Estimates are compared with a plain model, on random labs.
- The amounts of the prices, of the extra hours and of the hours saved, and which jobs are shared.
- That a good timing, paste or file is accepted, and that no edit leaves a reference to something
  that's gone, outside a timing's past. Random edits are compared with a plain ledger, and the file
  is opened after each.
- That a timing goes on standing for its row, and for no other. One sheet grows through random
  corrections, renames and merges, and is pasted again after each.
- Which names count as the same or as an equation, and the names of a file's methods and comparisons.
- That planning doesn't panic, on small labs with any numbers that the forms take.
- What the page draws, exports and finds in a search, and saving and undo. For the marks, one test
  moves the uncertain estimates, and expects a mark on every figure that follows, on each screen but
  Methods.
- That text which can't be read is offered until it's discarded, through random steps in two tabs.
- That a form in one tab doesn't undo what another has saved.

Nothing can show that an estimate is right. That's what the marks and the reserve are for.

## The code

- [site/src/rules](site/src/rules) has no vars or views. Start at `lab.stet`, and go on to
  `estimate.stet`, `search.stet` and `plan.stet`.
- [site/src/state.stet](site/src/state.stet) saves the lab, and derives the plan from it.
- [site/src/views](site/src/views) has the screens, each beside its tests.

The tables, sortable lists, tabs, dialogs, menu, toasts, tooltips, shortcuts, combobox, file button
and undo are Stet's own parts. Three that might have fitted were left. MultiSelect's chips can't
hold a reaction's counts, so equations are typed in a Combobox. The chart is small enough not to
need extra/zoomable, and one screen shows at a time, so there's no use for extra/panes. Stet has no
part for charts here, so the chart is plain SVG.
