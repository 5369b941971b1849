# Reviews

## 2027-01-08, at 4a9763f

**No bug found.** All of this was on the built page, in Chromium.

- The ticket's seven cases, and the chart's figure against the inflow's line at 88 inflows.
- 400 generated stations against a separate calculation: 8,904 cells, with a pick and a loss test for each station. They had twin pumps, drives, unsorted readings and curves cut at either end. All agreed, to within rounding, and no "at least" figure was above the flow of the uncut curves.
- About 4,000 random edits, clicks, undos and redos, with the results compared to a second browser's at every eighth. Nothing panicked or went stale.
- Odd numbers, names and pastes, both CSVs, broken files, a damaged saved worksheet, two tabs, and replacing a worksheet and getting it back.
- Six drives, twelve levels and 200 rows, and the most extreme pumps and pipes. Each opened in about 1.5 s or less. Printouts of 63 rows were looked at as A4 PDFs.

### For the owner to decide

These follow the ticket or README.md, or neither rules them out, but they could mislead. The worst is first. Each starts from the example, at Stop.

1. **Pumps that are called enough may include one that's really shut out.** Keep only the first two readings of P1 and of P2. The advice is "P1 + P2 + P3 is enough. It gives at least 445.9 m³/h". With the whole curves, that cell says "P3 shut out", so P3 would run and move nothing. The total holds, but neither the advice nor the detail warns about P3. Should they?
2. **They get no settling warning, even where the readings show that they settle.** Switch P2 off, keep P1's first three readings, and type a discharge level of 9.5 and an inflow of 250. The advice is "P1 + P3 is enough", at 332.7 m³/h or more. P3 gives at most 33 m³/h there, which is under 0.3 m/s in its riser. With P1's whole curve, the cell says "Settles, 0.18 m/s".
3. **The greatest figure runs more pumps than are needed, under the heading "Most economical".** In case 2, P1 alone gives at least 300.0, which is enough. With its whole curve, it uses 0.0731 kWh/m³ against the pair's 0.0954. Naming the fewest pumps that are enough would avoid case 2, though not case 1.
4. **"The most in the table" can be well below a figure in the table.** Switch P2 off, keep P1's first three readings, and type an inflow of 450. It says "The most in the table is 278.6 m³/h, from P3", above a cell with "At least 445.9 m³/h". The station looks 171 short, where it's at most 4.1.
5. **Pasting a shorter test keeps the old test's last rows.** Paste the three rows 0, 24, 17.5 / 200, 20.5, 21 / 400, 16, 25 over P1's five. The old readings at 450 and 550 stay, with no notice, and the pick is P1 at 424.7 m³/h, past the new test's end. Pasting just flows and heads likewise keeps the old powers, which count as measured. A spreadsheet would do the same, and the rows are in view.
6. **Choosing a cell also moves the loss test to its level.** Switch P3 off, and type an inflow of 430. It's "Not covered". Choose a cell at Overflow, and it's "Still covered", on the printout too. The level is shown, but nothing says that another one fails.
7. **A small slip in a power changes the pick unnoticed.** Type 20.8 for P2's 26.8 kW. The pick goes from P1 to the worn P2, at 0.0535 kWh/m³.

## 2027-01-08, at 9141b39

**One small bug, and no wrong flow or pick.** This review looked where the one above didn't, on the built page in Chromium, with real key presses, clicks and the clipboard.

- 120 generated stations against a separate calculation, for the parts that weren't compared before: 1,092 CSV lines, 406 details at stepped frequencies with their charts' points, and the rival, the saving, the alternative that doesn't settle and the figures for a day. They had small and large pumps, missing powers and a discharge below the well. Three of the smallest stations differed by about 0.0001 kWh/m³ or in a near tie between frequencies, as counting in whole watts would explain. The rest agreed.
- Keeping the worksheet: closing or killing the browser just after a key, going Back to a page after another tab had changed it, a frozen tab, and storage that's full or refused. Nothing was lost without a notice.
- Where the focus and Ctrl+Z go after adding or removing a row or a pump, the slider by keyboard, pastes with headings, gaps and quotes, odd file names, and names that look like formulas in the CSV.
- A phone and a small laptop with six pumps, dark mode, and printing from dark mode, from a phone and with the table scrolled.

### The bug

**Typing a pipe's diameter or friction throws away the frequency that the detail was stepped to.**

- Input: in the example, give P1 a lowest frequency of 30, choose its cell at Stop, and step the detail down to 42 Hz. It has 312.2 m³/h, and warns of 0.69 m/s in the Polder main. Under Pipes, select that pipe's diameter and type 410, key by key.
- Right answer: still 42 Hz, with 319.8 m³/h and a warning of 0.67 m/s. README.md says that the detail starts over for another cell, another inflow or a frequency that the drives don't allow, and that "through other edits it stays where it was stepped to". Pasting 410 gives just that.
- What it did: the detail went to 48 Hz, with 410.0 m³/h and no warning. Those figures are right for 48 Hz and labeled so, but at a glance a wider pipe has cured the settling that it made worse. Undo doesn't bring 42 Hz back. The same happens on typing 0.022 as the friction, or on clearing and retyping the discharge level.

### For the owner to decide

The worst is first. Each starts from the example.

1. **A level that lacks its minus sign turns "Not covered" into "Still covered".** Type an inflow of 480, and then 4.20 as Stop's height. Stop becomes the last column, and the advice moves to Start, with no notice. It's a valid number, but it puts the wet well above the discharge, at +3.80. Should such a level get a warning, as a doubtful power does?
2. **"Nothing in the table meets the inflow without that risk" can be untrue.** Switch P1 off, remove P3's first two readings, set "Settles below" to 0.75, type an inflow of 300, and choose Overflow. The pick is P3, which settles, with that sentence. Yet P2's cell says "At least 450.0 m³/h", which is 0.99 m/s or more in every pipe, and the loss test counts on it. "Nothing is known to…" would be true.
3. **A blank name can take another pump's name.** Remove P1, add a pump, which is named P1, and clear P2's name. The old P2 is now labeled "P1", the pump that was named P1 is "P1 (2)", and the advice is "Run P1".
4. **A friction factor with four decimals can't be read back.** Under Pipes, 0.0185 shows as "0.0…" until its field has the focus, so a slip such as 0.0815 is hidden. The printout has no pipe data to check it by.
5. **Pasting new heights drops the chosen level.** Choose High, and paste a column of four new heights over the levels. The advice goes back to Stop, though High is still there. That errs on the safe side.
6. **A station name of 240 characters can't be saved to a file.** Chromium cancels the download, and the page says nothing. One of 120 works, so a real name should too.
