# Factor Experiment Worksheet

This page is for a team that wants to know how two to eight settings affect a result, and can only
afford a few trials. It lays out a run sheet that varies all of the settings at once. As you type
the results, it works out what each setting does, and says which effects your runs can't tell apart.

It runs in the browser, with no server, and keeps your experiments there. It's written in Stet,
whose pages are experimental, and it has only been tried in Chromium. To start it, run this and open
http://127.0.0.1:8080.

    stet run --watch

To publish it, `stet release` writes the site to site/dist.

## One experiment, from its results to its answer

The page first opens on an example. An inkjet team wants faster droplets, and is trying a low and a
high value of four settings: pulse length (A), voltage (B), ink temperature (C) and nozzle size (D).
Each of the sheet's sixteen runs is one combination, and every table marks a low with ▽ and a high
with ▲. The first eight have their results, and **Effects** starts with these rows.

| Effect | Size in m/s | Verdict |
|-|-|-|
| B Voltage | +2.48 ±0.51 | Stands out |
| A Pulse length | +1.34 ±0.51 | Stands out |
| AB Pulse length × Voltage + CD Ink temperature × Nozzle size | +0.97 ±0.51 | Stands out |
| C Ink temperature | +0.29 ±0.51 | Within noise |

A setting's *effect* is how much the result changes, on average, as it goes from low to high. A
pair's effect, such as AB, is what the two do together beyond that.

*Noise* is how much a result would vary if you simply did its run again, and here it's about 0.19
m/s. The figure after ± is the *margin*. A setting that really does nothing would stay within it, 19
times in 20. An effect stands out if it's larger than its margin.

The third row is *mixed*. AB and CD have risen and fallen together in every run so far, so the
results only give their sum. Something there matters, but the team can't yet say which pair it is.

Now type these results into runs 9 to 16, with Enter after each.

    6.3  5.8  9.4  7.2  6.7  9.6  5.3  5.9

The headline becomes "4 effects stand out from the noise", and AB and CD get a row each.

| Effect | Size in m/s | Verdict |
|-|-|-|
| B Voltage | +2.44 ±0.14 | Stands out |
| A Pulse length | +1.42 ±0.14 | Stands out |
| AB Pulse length × Voltage | +1.01 ±0.14 | Stands out |
| C Ink temperature | +0.37 ±0.14 | Stands out |
| D Nozzle size | +0.05 ±0.14 | Within noise |
| CD Ink temperature × Nozzle size | −0.04 ±0.14 | Within noise |

The other four pairs are within noise too. **Predict** puts 8 µs, 30 V, 40 °C and 30 µm first, at
9.56 m/s, and **Follow up** says "No follow-up runs are needed."

So the team would raise the voltage and lengthen the pulse, which help most when they're raised
together. Warmer ink adds a little, which eight runs were too few to show. Nozzle size does nothing
that these runs can detect, so they can choose it on other grounds.

### Running your own

1. Press **New experiment**, type a low and a high value for each setting, and choose 4, 8, 16, 32
   or 64 runs. A map shows what that many would leave mixed. If the runs will take more than one day
   or one lot of material, split them into 2 or 4 batches.
2. Do the runs in order, and type the results or paste a column of them. Leave out a run that
   failed.
3. Read **Effects**, and open a row for its plots. **Predict** gives the result for any combination,
   or for values in between.
4. If the finished sheet would leave effects mixed, **Follow up** proposes runs that separate them.
5. **Export** prints the sheet, or downloads it or its effects.

To practice first, **Experiments** has two more examples. In any example, **Simulate next run**
makes up a result.

## What's proved, and what's only tested

These are proved, for every input, of the code that works out what the page shows.

- Every setting is high and low equally often, in every sheet and every proposal of follow-up runs.
- Settings and pairs whose effects the completed runs can't tell apart are always reported together,
  and no others are. A proposal separates every effect that it lists.
- A missing result is never counted, as a zero or as anything else.
- No edit moves a result to another run, or puts it under other wording that wasn't agreed to.
- Only an example can be given simulated results.
- Each line of the effects' spreadsheet has its own row's figure, and is only said to stand out if
  that's beyond its margin.

These are only tested.

- **The statistics.** No proof says that an effect's size, a margin, the noise or a prediction is
  right. They're tested against a textbook's worked example, printed t tables, and generated
  experiments whose true effects are known.
- **The page and its files.** That covers which runs the page hands to the proved code, and what it
  then draws, saves, prints or puts in a download. It also covers sorting, Undo and several tabs.

The proofs don't rule out a crash, such as an overflow in the exact arithmetic.

## The rules in detail

A rule is only tested unless it's marked as proved or as checked at run time, and the gaps above
apply to all of them. What's proved of edits doesn't cover Undo and Redo.

### The design

- **Proved.** Every design is balanced, and has the number of runs asked for. No sheet can lose that
  balance, counting all of its runs, though those that have results may well be out of balance.
- **Checked at run time.** A saved sheet's balance is checked as it's read, and a round of follow-up
  runs is checked as it's added or removed. A fold-over, a repeat or a split into batches is only
  offered if it passes the same check.
- The fractions are the textbook ones, and the order is random within each batch. In a single batch,
  a full design of four to six settings is shuffled within two halves, so that the first half is a
  good design by itself.

### Results

- A result can have a point or a comma as its decimal mark. "1,250" is refused, since it could be
  either of two numbers. So is a size above 1e100, or below 1e-100 unless it's zero. Only zeros are
  read as zero.
- **Proved.** The runs that count are exactly those that have a readable number and aren't left out,
  each with its own combination, its batch and that number. A blank is never readable, and no text
  can crash the reader. The analysis keeps just the results that it's given, and each of a plot's
  dots stands for one of those. In the runs' spreadsheet, the cell for a missing result is empty.
- **Proved.** Through any edit, a run keeps its number, and which settings are high in it. Entering
  a result, or leaving a run out, changes that run and no other. A typed result only changes when
  another is entered for its run.
- Enter and the up and down arrows select the result that they reach, as Tab does, so what's typed
  next replaces it. At either end of the sheet they do nothing.
- A pasted column replaces the results in its rows, even with a blank or in a run that's left out.
- However the sheet is sorted, each row shows its own run, and sends what's typed or pasted to that
  run. Each column sorts by its own key, and a missing result sorts last. It's **proved** that a
  setting's key is its level.
- A sheet that's sorted by result keeps its rows still while you work in it. It's sorted again at
  Enter or an arrow key, or when you click a heading or leave the table.

### Effects and mixing

- The effects are those of single settings and of pairs, fitted by least squares. Those of three or
  more settings are taken to be zero, so they count as noise and aren't listed as mixed. Four
  settings in eight runs can't tell A from BCD, though the page calls A measured on its own.
- Some effects or shifts are mixed if they could all change and leave every run's result as it was.
  That's worked out from the runs that have results. A missing run can mix effects partly, so a row
  may have weights, as in A − 0.5 BC, and one effect may be in several rows. Each row has its own
  margin. The margins, weights and signs are only tested.
- **Proved,** of the rows that are worked out for Effects, for any runs:
  - The average, every setting, every pair and every shift are each in some row.
  - An effect that's mixed, even in part, is never shown alone. However other effects or shifts
    could make up for a change in it, each of its rows has one of those others.
  - Two effects that move together, or oppositely, in every run are in all the same rows.
  - Effects only share a row if they're mixed, and no row that's listed as an effect holds a shift.
  - Ranking the rows loses none, and leaves each size with its row.
- **Proved.** On a map, each mixed row lies within one group, and only mixed effects are in any.
  That no groups are joined needlessly is only tested.

### Noise

- Noise comes from spare runs if there are three or more. Otherwise it comes from the smaller
  effects, by Lenth's method, or failing that from one or two spare runs. As in his paper, only
  sizes strictly below 3.75 times the median are kept for that.
- Margins are at 95% for each effect, so among many, one may stand out by chance.
- Lenth's margins are approximate, and too wide if most effects are real. So if no effect stands out
  by them, Effects gives no all clear, and says that the runs can't tell effects from noise.

### Batches

A *batch* is a stretch of consecutively numbered runs, done under the same conditions. Its *shift*
is one unknown amount that's added to all of its results, measured from the first batch that has a
result.

- A plan can be split if each batch gets at least four runs, and is balanced. It keeps the design's
  combinations, and gets the textbook split that mixes the fewest pairs with shifts. Among equals it
  gets the one that mixes the fewest effects of three settings, then of four, and so on. If another
  budget or more settings rule its split out, the form asks for another.
- Each round of follow-up runs is one new batch, even if it repeats a first sheet that had several.
  Follow up allows for every shift, including that of the runs that it proposes.
- **Proved.** A new sheet has the number of batches asked for. Each is balanced by itself, as is the
  batch that a round of follow-up runs makes.
- The button beside a run's number starts a batch at any run but the first, or joins its batch to
  the one before. Such a batch may be out of balance. The plan's number of batches doesn't change,
  since it's only what a new sheet is laid out in.
- **Proved.** Batches are unbroken stretches, numbered from 1 in run order. Starting or joining one
  adds or removes just that break, and changes no run's number, settings or result. No other edit
  moves a run to another batch.
- Batches are saved, and whatever was saved before there were batches opens as one.
- With two or more, the sheet, its printout and its spreadsheet have a Batch column. Predict then
  names its batch, and Effects counts what it needs in effects and not in results, even while only
  one batch has any.
- Shifts are fitted along with the effects, and each uses up a run. A batch with no results has
  none. They never count as effects, in the headline or in judging noise. Each leads a row of its
  own below the effects. That row names the effects that the completed runs can't tell from it, and
  those count as mixed.
- Adding the same amount to every result of one batch changes no effect, noise, margin or verdict,
  beyond rounding in a figure's last digit. That's for results of up to 15 significant digits, which
  is all that the page keeps for sure.
- Plots, and the number of digits shown, go by each result less its batch's shift. The sheet and its
  exports keep results as typed.
- A prediction is for the first batch that has a result. It credits a shift's whole row to the
  shift, and if it depends on that, it's unsure even for a combination that was tried.

### Predict

- Predictions follow straight lines between the levels. They credit a mixed effect to a setting
  before a pair, and split it evenly among equals. The other readings are shown beside it, as are
  the effects that it takes to be absent.
- A prediction's range supposes that each mixed effect has one cause, and says that effects which
  cancel could put the result outside it.

### Follow up

- Follow up counts just the runs that aren't left out, each in its batch.
- **Proved.** An effect is counted as mixed just when it is, and a proposal separates every effect
  whose letters it lists, whatever the shifts are. It's only tested that any proposal is found, and
  that "Separates every effect" and "Separates the effects that stand out" do all that they say.
- **Proved.** Every proposal is balanced, so it may have a few more runs than the fewest possible.
  It never has a combination that was left out, in case that can't be done. So a run that only needs
  redoing has to be put back and typed over.
- **Proved.** Follow-up runs go at the end, blank, and only blank runs are ever removed. That the
  last round can be removed is only tested.
- If a finished sheet can't tell effects from noise, Follow up never says that no runs are needed.
  With nothing mixed, it offers the first sheet again, or says to put back the left-out run that
  rules that out.

### Editing a plan

A plan's *wording* is the result's name and unit, and each setting's name, low, high and unit. The
title, aim, budget and stray spaces don't count. A space is stray at either end of a field, or
beside another space.

- An edit keeps the runs and their batches if the rows of settings, the budget and the plan's number
  of batches stay. Otherwise it makes a new experiment, and keeps the old one.
- If it would change the wording over anything typed, even in another tab, the page lists the
  changes. It offers to keep the results, lay out a new blank sheet or go back. Only **Keep the
  results** agrees to the changes, and Enter alone never picks it.
- **Proved.** No edit but saving the plan changes the wording. If any run has something typed in it,
  even a result that's unreadable or left out, the save is refused unless the old and the new text
  of every change were agreed to. Which fields make up the wording, and that a save is ever
  accepted, are only tested.
- **Proved.** An edited plan only replaces the plan that it began from, so it can't be saved over a
  change from another tab.

### Examples

- **Proved.** Only an example can be simulated. No edit makes an experiment an example or stops it
  being one, or changes an example's wording. A new sheet is blank, and only qualifies as an example
  if it has the wording of the example that it came from.
- So an example that's given other wording becomes a new, blank experiment that isn't one, and the
  example stays. The form warns of that beforehand.
- An example is shown as one, and stays one under a new title, aim, budget or number of batches. One
  that was saved with other wording opens as it is, and is still an example.

### Undo and tabs

- Undo covers the open experiment. It ends when the page is reloaded, when another tab saves, or
  when another experiment is opened, even if you come back. Ctrl+Z and the browser's own Undo menu
  do the same as its button, even in a result's field.
- Each tab keeps its own experiment open, and a new tab starts on the last that any opened. Two tabs
  don't erase each other's results.

### The printout

These are tested by reading back Chromium's PDFs of plans with two to eight settings, on A4 and
Letter.

- Every page has the same headings, with each setting's letter, name and unit.
- Each run has its number, all of its levels, and its result or a box for one. A left-out run says
  so. No run is split between pages.
- The sheet fits the paper's width. Wording wraps, and a word or a number that's too long for its
  column is broken. More settings get smaller type, but on upright A4 and Letter, with the browser's
  default margins and scale, levels and results are in at least 7 points.

### The effects' spreadsheet

**Download the effects** gives what Effects says at that moment. It's disabled while there's no file
to give. It changes nothing, and isn't a step for Undo. The columns are Effect, Name, Size, Margin,
Verdict and Note. The proofs are about its lines before they're written, so the digits and words in
each cell are only tested.

- **Proved.** There's a file just when some run has a result that counts.
- **Proved.** There's a line for each setting and pair, whatever the runs have measured, and then
  one for each shift that the page lists.
- The settings come before the pairs, each in the order of their letters, and the shifts are in
  batch order.
- **Proved.** A line has the size and margin of the row that names it first, and none if no row
  does. It finds exactly what shares a row with its effect or shift, and if that's nothing, the runs
  do measure that one on its own.
- **Proved.** An effect with a margin "Stands out" if its size is beyond that margin, and is
  otherwise "Within noise". Other lines get neither verdict, and nor does any while the runs can't
  tell effects from noise.
- Any other effect's verdict is "Can't tell", and its Note starts with the page's headline. A shift
  has no verdict, and its Note names the batch that it's measured from, unless that's batch 1.
- Size and Margin have the page's digits, as plain numbers. A missing figure is empty and never
  zero, as Margin is while noise isn't known.
- A line that has a mixed row's figure gives the whole row, and never one effect alone. Its Effect
  has the row in letters, as in AB + CD or Batch 2 − AB, and its Name has it in names, with the
  page's order, signs and weights. Its verdict is the whole row's, and its Note says that it's a
  sum.
- An effect that leads no row has a Note that names all that it shares a row with.

## Known limits

- **One large effect can get other real ones an all clear.** If noise is judged from the smaller
  effects and even one stands out, the rest count as within noise. Effects warns that noise may be
  overstated, but the spreadsheet and Follow up don't.
- **An example's spreadsheets don't say that its results may be made up.**
- **On a screen, a wide sheet's levels can be cut short** or hidden under the results, until it's
  scrolled sideways.
- **A double click on "Remove the last follow-up runs"** removes two blank rounds. Undo brings them
  back.
- **Follow up can find no runs where some would help,** as with three settings in four runs, two
  batches and a run left out. It doesn't then suggest putting that run back.
- **An untitled experiment stays named for its first result,** and so do its downloads, even after
  the plan is edited to measure something else.
- **With an empty row on the form, the map's letters aren't the form's.** Its tooltips give names.
- **Very long wording can outgrow the paper.** With eight settings, a name of over about 140
  characters makes the headings too tall for Chromium to repeat, and a level of over about 600 makes
  its run taller than a page.

## The code

- site/src/rules has the design, the sheet and the statistics, with no state or views. All of the
  claims are there, apart from one on the sort keys in views/levels.stet, and their lemmas are in
  its proofs folder.
- site/src/notebook.stet has what's saved, and screen.stet has which screen is showing.
- site/src/views has the screens, each beside its styles and its tests. Noise, the printout and each
  spreadsheet have a test file of their own, and helpers.tests has what the page tests share.
- test has scripts that drive the built site in Chromium, with node. They test what a page test
  can't reach: the marks for low and high, the browser's Undo menu and printed pages.

`stet prove --thorough` and `stet test --thorough --scripts` check it all.

The page uses Stet's own parts, with a few exceptions. The data table's `grid` only keeps an edit at
Enter or on leaving the cell, while the effects have to follow each key. extra/panes needs a parent
of fixed size. The effects and shifts are a chart and not a data table, and a plan's changes are too
few for extra/diff_view.
