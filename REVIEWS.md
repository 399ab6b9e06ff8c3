# Reviews

## 2027-01-09, of c36753d

I drove the built site in Chromium. On some 500 generated sheets of two to eight settings, with
gaps, left-out runs and batches, I compared the effects' spreadsheet and the top eight predictions
with a separate model in exact fractions. All agreed, and Effects showed the file's figures. I also
tried odd numbers, names and titles, pasting, double clicks, Undo, two tabs, reloading, opening a
file twice and one cut short, the print layout and a phone. The slowest sheet, with eight settings
in 64 batches and Follow up open, took 0.4 seconds a key. There's no Excel here to open the files.

### Bug: adding the same amount to a batch's results can double the noise and change a verdict

**Input.** On the opening inkjet example, type the first line below over runs 1 to 8, and then the
second, which is the same with 1 added to each. Leave runs 9 to 16 blank.

    7.3  6.3   9.0  5.7  5.9  5.7   9.0  6.9
    8.3  7.3  10.0  6.7  6.9  6.7  10.0  7.9

**Right answer.** Both give the same findings. README.md says that this "changes no effect, no
margin and not the noise, beyond rounding". The seven effects' sizes are 2.15, 1.15, 0.75, 0.2, 0.2,
0 and 0 both times. Lenth's method keeps those below 3.75 times the median, which leaves out 0.75,
so the margin is 0.56 and AB + CD stands out.

**What it did.** The second line loses a finding, on the page and in the effects' spreadsheet.

| Results | Noise | Margin | AB + CD, 0.75 | Headline |
|-|-|-|-|-|
| First line | 0.21 | 0.56 | Stands out | 3 effects stand out, and 1 of them is mixed |
| With 1 added | 0.42 | 1.13 | Within noise | 2 effects stand out from the noise |

It happens between batches too. Take five settings, with the runs in this order, each named by the
settings that are high in it. I opened this sheet from a file.

    Batch 1   c     abc   d     abd   e     abe   cde   abcde
              18.2  22.1  18.2  21.8  18.7  21.9  18.3  21.7
    Batch 2   a     b     acd   bcd   ace   bce   ade   bde
              22.2  17.6  21.6  17.4  22.0  18.3  22.1  17.5

B is −0.38 ±0.39 and within noise. With 10 added to batch 2, it's −0.38 ±0.34 and stands out, which
is the right answer for both. Such a tie is rare, but ordinary results have it: about 1 in 130
simulated sheets of this design, with results to one decimal place, had one that decides the margin.

### For the owner to decide

These may be deliberate, but each could hurt a user.

1. **One large effect gets other real ones an all clear.** Take the ticket's case 5, and add 100 to
   each result where A is high. A stands out, so the page no longer says that it can't tell. B, C
   and AB are still 10, with results good to about 0.1, but each is "Within noise" with a margin of
   29, and Follow up says "No follow-up runs are needed". Effects warns that noise may be
   overstated. The spreadsheet doesn't, and those lines have an empty Note.
2. **A wide sheet still cuts levels short under the results.** At 390 pixels, start a batch in the
   helicopter example. Paper's 100 and 60 read as 1 and 6, as the ticket's 30 read as 3. At 1366
   pixels, eight settings with long names can hide the last one altogether. Scrolling sideways shows
   them.
3. **A mixed row's verdict is on one effect's line.** The cookies example's spreadsheet has
   `D,Sugar,-7.90,1.13,Stands out`, though sugar does nothing there and AB is the cause. Only the
   Note says that it's a sum, so a chart or a report without that column blames the sugar.
4. **An example's spreadsheets don't say that its results may be made up.**
5. **Looking at another experiment ends Undo.** Paste a column over some results, open another
   experiment and come back. Undo is disabled, and the old results are gone. README.md names only a
   reload and another tab's save as ending it.

## 2027-01-09, of 25fced2

I looked where the review above didn't. In Chromium I printed to PDF on A4 and Letter, and read the
pages. I also tried the form, real keys and the real clipboard, typing down a sheet sorted by result,
killing the browser just after typing, the Back button and blocked storage. No result was lost.

I called the rules directly on some 5,000 generated sheets with left-out runs, batches and up to
three rounds. Nothing crashed, and "Separates every effect" and "Separates the effects that stand
out" did all that they say. Results with no noise never got a noise made of rounding errors. On
part-done and followed-up sheets, pure noise stood out 1 to 6 times in 100.

### Bug 1: a wide sheet is printed without its last setting and its results

**Input.** Lay out this plan in 16 runs and 2 batches, with Strength as the result. Print the run
sheet on upright A4, with Chromium's default margins and scale.

| Setting | Low | High |
|-|-|-|
| Resin | Northfield Polymers | Castlegate Chemicals |
| Mould temperature (°C) | 180 | 220 |
| Gate | single edge gate | double submarine gate |
| Release agent | silicone spray | water-based wax |
| Filler | chopped glass fibre | chopped carbon fibre |
| Cooling | air cooled on bench | quenched in water |
| Drying | straight from the bag | dried overnight at 80 °C |
| Regrind | virgin pellets only | 20% regrind added |

**Right answer.** The paper has all eight levels of each run, and its result or a box for one. The
form invites words as levels, and the printout is what the runs are done from.

**What it did.** The table ends neatly after Drying. Regrind and Strength are on no page, and nothing
says that they were cut off, though the subtitle still counts 8 settings. Runs done from that paper
would never vary Regrind, while the page would analyze them as if they had. On Letter, Regrind's
levels read "20" and "vir", and there's no Strength either.

Typed results are dropped in the same way, and so are the marks on left-out runs. A like plan in one
batch lost its results upright, and just fitted on A4 turned sideways.

### Bug 2: after a printout's first page, the settings' columns have no headings

**Input.** In the inkjet example, edit the plan, choose 32 runs and lay out the sheet. Print it on A4
or Letter.

**Right answer.** The second page's heading row names each setting and its unit, as the first's does.
Whoever holds that page has to know which number is which setting.

**What it did.** The heading row is repeated, but has only "Run" and "Droplet speed (m/s)". All four
settings' letters, names and units are blank, so a run reads "4, 30, 25, 30" with nothing to say which
is the voltage, the temperature or the nozzle. That's runs 26 to 32 on A4, and 24 to 32 on Letter. A
sheet of eight settings in 64 runs lost its second page's headings too.

### For the owner to decide

These may be deliberate, but each could hurt a user.

1. **Typing over results with Enter joins the new number to the old.** With 45 and 71 in runs 1 and
   2, replace the 45, press Enter and type 72. Run 2 now holds 7172, which counts as a result. With
   decimals it's easy to miss, as when 6 typed at 6.04 gives 6.046. Reaching the field by Tab does
   replace it.
2. **A double click on "Remove the last follow-up runs" removes two rounds.** In the cookies example,
   add the first proposal twice, and double-click that button. The sheet goes from 24 runs to 8. They
   were blank, but may be printed and under way, and only Undo brings back their order. Adding runs
   does ignore a second click.
3. **Follow up can find nothing where runs would help.** Take three settings in four runs, start a
   batch at run 3 and leave out any run. It says that no balanced set was found. If the run left out
   has only B high, ten runs separate everything: the other seven combinations, and then all low, A
   and B high, and B and C high once more. The message also doesn't suggest putting the run back,
   which is the only way on for two settings in four runs.
4. **An untitled experiment stays named for its first result.** Plan one for Yield with no title, then
   edit the result to Purity and lay out a new sheet. It's called "Yield (2)", and its effects are
   saved as "Yield (2) effects.csv", which doesn't mention Purity.
5. **With an empty row on the form, the map's letters aren't the form's.** Fill in rows A, C, D and E.
   The map's C is then the form's D, so its "AB is mixed with CD" is about other settings than it
   seems to be. Only the tooltips give names.
