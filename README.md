# Factor Experiment Worksheet

A run sheet for testing two to eight settings at once. It separates their effects as you type the
results, and says which effects your runs can't tell apart. It runs in the browser, with no server,
and keeps your experiments there.

It's written in Stet, whose pages are experimental. It has only been tried in Chromium.

    stet run --watch    # serves it on port 8080 of your own computer
    stet release        # writes the site to site/dist

## Using it

It opens on an inkjet example with half of its results in. Press **Simulate next run** a few times
to watch the mixed pairs come apart. **Experiments** has two more examples.

1. **New experiment.** Type a low and a high value for each setting, and choose 4, 8, 16, 32 or 64
   runs. A map shows what that budget would mix.
2. **Run sheet.** Do the runs in order, and type the results or paste a column of them. Leave out a
   run that failed. **Export** prints the sheet or downloads it.
3. **Effects** draws each setting and pair against noise. Open one for its plots.
4. **Predict** gives the result for any combination, or for values in between.
5. **Follow up** proposes runs that separate what the finished sheet would leave mixed.

## The rules that it keeps

The proofs are about the code in site/src/rules, and cover calls that return. What the views draw
is only tested, by page tests that read it back.

| Rule | Proved | Only tested |
|-|-|-|
| Every setting is high and low equally often. | Every design is balanced and has the number of runs asked for. No sheet can lose that balance, even with follow-up runs. Those, and saved sheets, are checked as they come in. | That proposals pass the check, that the order is shuffled, and that the fractions are the textbook ones. |
| Effects that the completed runs can't distinguish are reported together. | Two effects that move together, or oppositely, in every run are in all the same rows, and every effect is in some row. The exact sums behind the rows say just what the runs say, no more and no less. | The list of effects and each one's sign in a run, which the claims share with the code. Also that each sum becomes a row with the right weights and figure, and that the page passes in just the completed runs. |
| A missing result is never a zero. | The runs that count are exactly those that have a readable number and aren't left out, each with its own combination and that number. A blank is never readable. | Reading the digits, and that the effects, plots, sorting and spreadsheet use only those runs. |
| Sorting never detaches a result from its run. | A run's number is always its place on the sheet. Entering a result changes that run and no other, and adding or removing follow-up runs moves no result. | That each row of the sorted table shows, and writes to, its own run. |

The statistics are only tested: against a textbook's worked example, printed t tables, and generated
experiments whose true effects are known. What a proposal says it will separate is worked out
exactly on every call.

## What it assumes

The brief leaves these open, and this is how the page settles them.

- **Effects** are those of single settings and of pairs, fitted by least squares. Those of three or
  more settings are taken to be zero, so they count as noise and aren't listed as mixed.
- **Mixing** is worked out from the runs that have results. A missing run can mix effects partly,
  so a row may have weights, as in A − 0.5 BC, and one effect may be in several rows.
- **Noise** comes from spare runs if there are three or more. Otherwise it comes from the smaller
  effects, by Lenth's method, or failing that from one or two spare runs. Margins are at 95% for
  each effect, so among many, one may stand out by chance. Lenth's are approximate, and too wide if
  most effects are real.
- **Predictions** follow straight lines between the levels. They credit a mixed effect to a setting
  before a pair, split it evenly among equals, and show the other readings beside it.
- **The order** is random, except that a full design of four to six settings is shuffled within two
  halves, so that the first half is a good design by itself.
- **Follow-up runs** are balanced, so they may be a few more than the fewest possible. They avoid
  any combination that was left out. They're pooled with the first round, with no term for a shift
  between rounds.
- **A result** can have a point or a comma as its decimal mark. "1,250" is refused, since it could
  be either of two numbers.
- **Editing a plan** keeps the runs if the rows of settings and the budget stay. Otherwise it makes
  a new experiment, and keeps the old one.
- **Undo** covers the open experiment, until the page is reloaded or another tab saves.

## The code

- site/src/rules has the design, the sheet and the statistics, with no state or views.
- site/src/notebook.stet has what's saved, and screen.stet has which screen is showing.
- site/src/views has the screens, each beside its styles and its tests.

`stet prove --thorough` and `stet test --thorough --scripts` check it all.

It uses Stet's look, data table, tabs, menus, dialog, toasts, tooltips, shortcuts, undo, uploads and
icons. It leaves two parts that might have fitted. The data table's `grid` keeps an edit only at
Enter or on leaving the cell, while here the effects follow each key, and unreadable text has to
stay in its field. extra/panes has panes that fill a parent of fixed size, while here the sheet takes
the width that its columns need, and the findings scroll with the page. The effects are a chart
whose rows open, so they're a list and not a table.
