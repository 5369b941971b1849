# Reviews

## 2027-01-08, at 4a9763f

**No bug found.** All of this was on the built page, in Chromium.

- The ticket's seven cases, and the chart's figure against the inflow's line at 88 inflows.
- 400 generated stations against a separate calculation: 8,904 cells, with a pick and a loss test for each station. They had twin pumps, drives, unsorted readings and curves cut at either end. All agreed, to within rounding, and no "at least" figure was above the flow of the uncut curves.
- About 4,000 random edits, clicks, undos and redos, with the results compared to a second browser's at every eighth. Nothing panicked or went stale.
- Odd numbers, names and pastes, both CSVs, broken files, a damaged saved worksheet, two tabs, and replacing a worksheet and getting it back.
- Six drives, twelve levels and 200 rows, and the most extreme pumps and pipes. Each opened in about 1.5 s or less. Printouts of 63 rows were looked at as A4 PDFs.

### For the owner to decide

These follow the ticket or README.md, or neither rules them out, but they could mislead. The worst is first. Each starts from the example, at Stop.

1. **Pumps that are called enough may include one that's really shut out.** Keep only the first two readings of P1 and of P2. The advice is "P1 + P2 + P3 is enough. It gives at least 445.9 m³/h". With the whole curves, that cell says "P3 shut out", so P3 would run and move nothing. The total holds, but neither the advice nor the detail warns about P3. Should they?
2. **They get no settling warning, even where the readings show that they settle.** Switch P2 off, keep P1's first three readings, and type a discharge level of 9.5 and an inflow of 250. The advice is "P1 + P3 is enough", at 332.7 m³/h or more. P3 gives at most 33 m³/h there, which is under 0.3 m/s in its riser. With P1's whole curve, the cell says "Settles, 0.18 m/s".
3. **The greatest figure runs more pumps than are needed, under the heading "Most economical".** In case 2, P1 alone gives at least 300.0, which is enough. With its whole curve, it uses 0.0731 kWh/m³ against the pair's 0.0954. Naming the fewest pumps that are enough would avoid case 2, though not case 1.
4. **"The most in the table" can be well below a figure in the table.** Switch P2 off, keep P1's first three readings, and type an inflow of 450. It says "The most in the table is 278.6 m³/h, from P3", above a cell with "At least 445.9 m³/h". The station looks 171 short, where it's at most 4.1.
5. **Pasting a shorter test keeps the old test's last rows.** Paste the three rows 0, 24, 17.5 / 200, 20.5, 21 / 400, 16, 25 over P1's five. The old readings at 450 and 550 stay, with no notice, and the pick is P1 at 424.7 m³/h, past the new test's end. Pasting just flows and heads likewise keeps the old powers, which count as measured. A spreadsheet would do the same, and the rows are in view.
6. **Choosing a cell also moves the loss test to its level.** Switch P3 off, and type an inflow of 430. It's "Not covered". Choose a cell at Overflow, and it's "Still covered", on the printout too. The level is shown, but nothing says that another one fails.
7. **A small slip in a power changes the pick unnoticed.** Type 20.8 for P2's 26.8 kW. The pick goes from P1 to the worn P2, at 0.0535 kWh/m³.
