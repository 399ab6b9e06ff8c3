# Factor Experiment Worksheet

A run sheet for testing two to eight settings at once. It separates their effects as you type the
results, and says which effects your runs can't tell apart. It runs in the browser, with no server,
and keeps your experiments there.

It's written in Stet, whose pages are experimental. It has only been tried in Chromium.

    stet run --watch    # serves it on port 8080 of your own computer
    stet release        # writes the site to site/dist

## Using it

It opens on an inkjet example with half of its results in. Press **Simulate next run** a few times
to watch the mixed pairs come apart. **Experiments** has two more examples.

1. **New experiment.** Type a low and a high value for each setting, and choose 4, 8, 16, 32 or 64
   runs, in 1, 2 or 4 batches. A map shows what that would mix.
2. **Run sheet.** Do the runs in order, and type the results or paste a column of them. Every table
   marks a low with ▽ and a high with ▲. Leave out a run that failed. The button beside a run's
   number starts a new batch there, or joins its batch to the one before. **Export** prints the
   sheet, or downloads it or its effects.
3. **Effects** draws each setting and pair against noise. Open one for its plots. The shifts between
   batches are listed below them.
4. **Predict** gives the result for any combination, or for values in between.
5. **Follow up** proposes runs that separate what the finished sheet would leave mixed.

## Batches

A *batch* is a stretch of consecutively numbered runs, done under the same conditions. Its *shift*
is one unknown amount that's added to all of its results, measured from the first batch that has a
result.

- **A plan** can be split if each batch gets at least four runs, with every setting high and low
  equally often. It gets the textbook split that mixes the fewest pairs with shifts, and among
  equals the one that mixes the fewest effects of three settings, then of four, and so on.
- **Each round of follow-up runs** is a new batch. A batch can also be started at any run but the
  first, or joined to the one before. That changes no run's number, settings or result, so such a
  batch may be out of balance.
- **Batches are numbered** from 1 in run order, and are saved. With two or more, the sheet and the
  spreadsheet have a Batch column. Whatever was saved before there were batches opens as one.
- **Shifts are fitted along with the effects,** and each uses up a run. A batch with no results has
  none. They never count as effects, in the headline or in judging noise. A shift's row names the
  effects that the completed runs can't tell from it, and those count as mixed.
- **Plots, and the number of digits shown,** go by each result less its batch's shift. The sheet and
  its exports keep results as typed.
- **A prediction** is for the first batch that has a result. It credits a shift's whole row to the
  shift, and if it depends on that, it's unsure even for a combination that was tried.
- **Follow up** allows for every shift, including that of the runs that it proposes.

## The printout

- **Every page** has the same headings, with each setting's letter, name and unit.
- **Each run** has its number, its batch if there are several, all of its levels, and its result or
  a box for one. A left-out run says so. No run is split between pages.
- **The sheet fits the paper's width.** Wording wraps, and a word or a number that's too long for
  its column is broken. More settings get smaller type, but on upright A4 and Letter, with the
  browser's default margins and scale, levels and results are in at least 7 points.

## The effects' spreadsheet

**Download the effects** saves what Effects says at that moment, and changes nothing. It's disabled
until some run has a result that counts. The columns are Effect, Name, Size, Margin, Verdict and
Note.

- **The lines** are one for each setting and then one for each pair, in the order of their letters,
  whatever the runs have measured. Each shift that the page lists follows, in batch order.
- **Size and Margin** have the page's digits, as plain numbers. Margin is empty while noise isn't
  known.
- **Verdict** is "Stands out" or "Within noise". It's "Can't tell" if noise isn't known, or the runs
  can't tell effects from noise, and Note then starts with the page's headline. A shift has none.
- **A mixed row's figure** is given once, on the line of the effect or shift that the page names
  first. That line's Effect gives the whole row in letters, as in AB + CD or Batch 2 − AB, and its
  Name gives it in names, with the page's order, signs and weights. Its verdict is the whole row's,
  and its Note says that it's a sum.
- **An effect that leads no row** has no figure of its own. Its Size and Margin are empty, its
  verdict is "Can't tell", and its Note names all that it shares a row with.
- **A shift's Note** names the batch that it's measured from, unless that's batch 1.

## The rules that it keeps

The proofs are about the code in site/src/rules, and the table's sort keys in views/levels.stet.
These gaps apply to every rule below.

- **The statistics are only tested.** No proof says that an effect's size, a margin, the noise or a
  prediction is right. They're tested against a textbook's worked example, printed t tables, and
  generated experiments whose true effects are known.
- **The page and its files are only tested.** That covers which runs the page hands to the proved
  code, and what it then draws, saves or puts in a download.
- **The proofs don't rule out a crash,** such as an overflow in the exact arithmetic.

### Every setting is high and low equally often

- **Proved.** Every design is balanced and has the number of runs asked for. No sheet can lose that
  balance, counting all of its runs. Those that have results may well be out of balance. Every
  proposal of follow-up runs is balanced, and avoids the combinations that were left out. A new
  sheet has the number of batches asked for, and each is balanced by itself, as is the batch that a
  round of follow-up runs makes.
- **Checked at run time.** A saved sheet's balance is checked as it's read, and a round's as it's
  added or removed. A fold-over, a repeat or a split into batches is only offered if it passes the
  same check.
- **Only tested.** That the order is shuffled, that the fractions are the textbook ones, that
  any proposal is found at all, and when the page says that none is needed. Which splits are
  offered, how many pairs they mix, and that they keep the design's combinations.

### Effects that the completed runs can't distinguish are reported together

Some effects are *mixed* if they could all change and leave every run's result as it was. This
covers settings, pairs and the shifts between batches, and not the effects of three or more settings
at once.

- **Proved,** of the rows that are worked out for Effects, for any runs:
  - The average, every setting, every pair and every shift are each in some row.
  - An effect that's mixed, even in part, is never shown alone. However other effects or shifts
    could make up for a change in it, each of its rows has one of those others.
  - No row that's listed as an effect holds a shift.
  - Two effects that move together, or oppositely, in every run are in all the same rows.
  - Effects only share a row if they're mixed.
  - Ranking the rows loses none, and leaves each size with its row.
- **Proved,** of Follow up. An effect is counted as mixed just when it is, and a proposal separates
  every effect whose letters it lists, whatever the shifts are. On a map, each mixed row lies within
  one group, and only mixed effects are in any.
- **Proved,** of the effects' spreadsheet. For each line, it finds exactly what shares a row with
  that effect or shift. If it finds nothing, the runs do measure that one on its own.
- **Only tested.**
  - The weights and signs within a row, that each row gets its own margin, and that each shift leads
    a row of its own.
  - That Follow up counts just the runs that aren't left out, each in its batch, and puts the
    proposed ones in a new batch.
  - That "Separates every effect" and "Separates the effects that stand out" do all that they say,
    and that a map doesn't join groups needlessly.
  - The other readings of a prediction, and the effects that it takes to be absent.
  - That a mixed line in the spreadsheet has a Note which says so, and names the others. That a
    mixed row's figure has the whole row as its Effect and its Name, and never one effect alone.

### The effects' spreadsheet agrees with Effects, and changes nothing

- **Proved,** of its lines before they're written to the file:
  - There's one for each setting and pair, and then one for each listed shift.
  - A line has the size and margin of the row that names it first, and none if no row does.
  - An effect with a margin stands out if its size is beyond that margin, and is otherwise within
    noise. Other lines get neither verdict, and nor does any while the runs can't tell effects from
    noise.
- **Proved.** There's a file just when some run has a result that counts.
- **Only tested.** That the file holds those lines, in the order of their letters, with the right
  digits and words in each cell and no zero for a missing figure. That it's made from the sheet as
  it is at that moment, and that downloading saves nothing and isn't a step for Undo.

### A shift between batches changes no effect

- **Only tested.** Adding the same amount to every result of one batch changes no effect, noise,
  margin or verdict, beyond rounding in a figure's last digit. That's for results of up to 15
  significant digits, which is all that the page keeps for sure.

### A missing result is never a zero

- **Proved.** The runs that count are exactly those that have a readable number and aren't left out,
  each with its own combination, its batch and that number. A blank is never readable, and no text
  can crash the reader. The analysis keeps just the results that it's given, and each of a plot's
  dots stands for one of those. In the runs' spreadsheet, the cell for a missing result is empty.
- **Only tested.** Reading the digits, and that only zeros are read as zero. Taking a shift off a
  dot, which column of the spreadsheet each cell goes in, and that a missing result sorts last.

### Sorting never detaches a result from its run

- **Proved,** of every edit to an experiment, apart from Undo and Redo:
  - A run keeps its number, and which settings are high in it.
  - Entering a result, or leaving a run out, changes that run and no other. A typed result only
    changes when another is entered for its run.
  - Follow-up runs go at the end, blank, and only blank runs are ever removed.
  - An edited plan only replaces the plan that it began from.
  - Batches are unbroken stretches, numbered from 1. Starting or joining one adds or removes just
    that break between batches, and nothing else moves a run to another batch.
- **Proved.** A row's sort key for each setting is that setting's level.
- **Only tested.** The sorting itself: that each column sorts by its own key, and that each row
  shows its own run, sends what's typed or pasted to that run, and doesn't move from under the
  pointer. That a round can be removed. Undo, and that two tabs don't erase each other's results or
  swap each other's sheets.

### A result only gets other wording if you choose that

A plan's *wording* is the result's name and unit, and each setting's name, low, high and unit. The
title, aim, budget and stray spaces don't count.

- **Proved.** No edit but saving the plan changes an experiment's wording. If any run has something
  typed in it, even a result that's unreadable or left out, the save is refused unless the old and
  the new text of every change were agreed to.
- **Only tested.** Which of a plan's fields make up its wording, and that a save is ever accepted.
  That the page lists those changes, and passes them on only at **Keep the results**, which Enter
  alone never picks. That a result from another tab counts, and Undo.

### Made-up results stay in examples

- **Proved.** Only an example can be simulated. No edit makes an experiment an example or stops it
  being one, or changes an example's wording. A new sheet is blank, and only qualifies as an example
  if it has the wording of the example that it came from.
- **Only tested.** That the form only makes a new sheet an example if it qualifies, and warns of
  that beforehand. That an example is shown as one, and stays one under a new title, aim, budget or
  number of batches.
- **Not covered.** An example's spreadsheets don't say that its results may be made up.

### Runs that can't tell effects from noise get no all clear

Effects says that the runs can't tell when noise is judged from the smaller effects and none stands
out. If even one does, the rest count as within noise, even if they're real.

- **Proved.** While the runs can't tell, the effects' spreadsheet judges no line to be within noise.
- **Only tested.** Deciding that they can't tell. That on a finished sheet, Follow up then never
  says that no runs are needed.

### Every printed page has all that's needed to do its runs

- **Only tested,** by reading back Chromium's PDFs of plans with two to eight settings, on A4 and
  Letter.

## What it assumes

The brief leaves these open, and this is how the page settles them.

- **Effects** are those of single settings and of pairs, fitted by least squares. Those of three or
  more settings are taken to be zero, so they count as noise and aren't listed as mixed. Four
  settings in eight runs can't tell A from BCD, though the page calls A measured on its own.
- **Mixing** is worked out from the runs that have results. A missing run can mix effects partly,
  so a row may have weights, as in A − 0.5 BC, and one effect may be in several rows.
- **Noise** comes from spare runs if there are three or more. Otherwise it comes from the smaller
  effects, by Lenth's method, or failing that from one or two spare runs. As in his paper, only
  sizes strictly below 3.75 times the median are kept for that. Margins are at 95% for each effect,
  so among many, one may stand out by chance. Lenth's are approximate, and too wide if most effects
  are real. So if no effect stands out by them, the page says that the runs can't tell effects from
  noise. Once the sheet is finished with nothing mixed, Follow up then offers the first sheet again,
  or says to put back the left-out run that rules that out.
- **Predictions** follow straight lines between the levels. They credit a mixed effect to a setting
  before a pair, split it evenly among equals, and show the other readings beside it. Their range
  supposes that each mixed effect has one cause, and says that effects which cancel could put the
  result outside it.
- **The order** is random within each batch. In a single batch, a full design of four to six
  settings is shuffled within two halves, so that the first half is a good design by itself.
- **Follow-up runs** are balanced, so they may be a few more than the fewest possible. A round is
  one batch, even if it repeats a first sheet that had several.
- **A plan's number of batches** is what a new sheet is laid out in. Starting or joining a batch
  doesn't change it. If another budget or more settings rule it out, the form asks for another.
- **A sheet with several batches** has Predict name its batch, and Effects count what it needs in
  effects and not in results, even while only one batch has any.
- **A left-out combination** is never proposed again, in case it can't be done. A run that only
  needs redoing has to be put back and typed over.
- **A result** can have a point or a comma as its decimal mark. "1,250" is refused, since it could
  be either of two numbers. So is a size above 1e100, or below 1e-100 unless it's zero.
- **Enter and the up and down arrows** select the result that they reach, as Tab does, so what's
  typed next replaces it. At either end of the sheet they do nothing.
- **A pasted column** replaces the results in its rows, even with a blank or in a run that's left
  out.
- **A sheet that's sorted by result** keeps its rows still while you work in it. It's sorted again
  at Enter or an arrow key, or when you click a heading or leave the table.
- **Editing a plan** keeps the runs and their batches if the rows of settings, the budget and the
  plan's number of batches stay. Otherwise it makes a new experiment, and keeps the old one. If it
  would change the wording over anything typed, the page lists the changes, and offers to keep the
  results, lay out a new blank sheet or go back. It can't be saved over a change from another tab. A
  space is stray at either end of a field, or beside another space.
- **An example** that's given other wording becomes a new, blank experiment that isn't an example,
  and the example stays. One that was saved with other wording opens as it is, and is still an
  example.
- **Undo** covers the open experiment, until the page is reloaded, another experiment is opened or
  another tab saves. Ctrl+Z and the browser's own Undo menu do the same as its button, even in a
  result's field.
- **Each tab** keeps its own experiment open, and a new tab starts on the last that any opened.

## Known limits

- **One large effect can get other real ones an all clear.** With noise judged from the smaller
  effects, Effects warns that it may be overstated, but the spreadsheet and Follow up don't.
- **On a screen, a wide sheet's levels can be cut short** or hidden under the results, until it's
  scrolled sideways.
- **Opening another experiment ends Undo,** even if you come back.
- **A double click on "Remove the last follow-up runs"** removes two blank rounds. Undo brings them
  back.
- **Follow up can find no runs where some would help,** as with three settings in four runs, two
  batches and a run left out. It doesn't then suggest putting that run back.
- **An untitled experiment stays named for its first result,** and so do its downloads, even after
  the plan is edited to measure something else.
- **With an empty row on the form, the map's letters aren't the form's.** Its tooltips give names.
- **Very long wording can outgrow the paper.** With eight settings, a name of over about 140
  characters makes the headings too tall for Chromium to repeat, and a level of over about 600 makes
  its run taller than a page.

## The code

- site/src/rules has the design, the sheet and the statistics, with no state or views. The lemmas
  behind their claims are in its proofs folder.
- site/src/notebook.stet has what's saved, and screen.stet has which screen is showing.
- site/src/views has the screens, each beside its styles and its tests.
- test has scripts that drive the built site in Chromium, with node. They test what a page test
  can't reach: the marks for low and high, the browser's Undo menu and printed pages.

`stet prove --thorough` and `stet test --thorough --scripts` check it all.

It uses Stet's look, data table, tabs, menus, dialog, toasts, tooltips, shortcuts, undo, uploads and
icons. It leaves three parts that might have fitted. The data table's `grid` keeps an edit only at
Enter or on leaving the cell, while here the effects follow each key, and unreadable text has to
stay in its field. extra/panes has panes that fill a parent of fixed size, while here the sheet
takes the width that its columns need, and the findings scroll with the page. The effects are a
chart whose rows open, so they're a list and not a table, and the shifts are a list to match.
extra/diff_view compares documents or files, while a plan's changes are a few named fields, so those
are a list too.
