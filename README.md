# Pump Station Duty Table

This is a worksheet for the engineer of a sewage pumping station. You type in each pump's test readings, the pipes and the water levels. It shows how much every combination of pumps really moves at each level, and at what energy per cubic meter. Give it an expected inflow, and it picks the most economical pumps and tests whether the others could cope if one were lost.

It runs in the browser, with no server. It's written in Stet, whose pages are experimental, and has only been tried in Chromium.

## An example

Run this in the project's folder, with Node 22.15 or later, and open http://127.0.0.1:8080.

    stet run --watch

1. The page opens on a made-up station with three pumps. If you've used it before, choose **Load the example** from the ⋯ menu.
2. Look at the duty table's first column, which is the lowest level, Stop. P1 gives 427.4 m³/h and P2 gives 406.7, but P1 + P2 gives only 534.9, since they push against one outlet pressure.
3. The expected inflow is 400 m³/h, and the advice is **Run P1**, at 0.0600 kWh/m³. That takes 22.5 hours and 576 kWh a day. The loss test says **Still covered**, since without P1, P2 is enough.
4. Type 480 as the **Expected inflow**. The advice becomes **Run P1 + P2**, at 0.0868 kWh/m³, and the loss test says **Not covered**:

       Without P1: P2 + P3 is 15.0 m³/h short
       Without P2: P1 + P3 is 3.2 m³/h short
       Without P3: P1 + P2 gives 534.9 m³/h

5. Under **At water level**, choose Start, which is 0.80 m higher. Now it's **Run P1 + P3**, at 492.7 m³/h, and **Still covered**.

## Your own station

Change the example, or choose **New station** from the ⋯ menu.

1. Under **Pumps**, type or paste each pump's readings of flow and head, with the electrical power if you have it. Add the pump's own pipes, give its lowest frequency if it has a variable-speed drive, and switch off any pump that's out of service.
2. Under **Pipes**, give the shared main. Under **Levels**, give the wet-well levels and the discharge level, in meters NAP.
3. Read the table. Choose a cell to open its detail, which shows where the curves meet, each pump's part and the speed in each pipe.
4. Type an expected inflow. At each level, the table marks as "Most economical" the pumps that meet it with the least energy per cubic meter. The advice and the loss test are for the level that's chosen.

| A cell that says | Means |
|-|-|
| Settles | Sewage is slower than your limit (0.70 m/s at first) in the main or in a running pump's own pipes. |
| Beyond readings | A pump would work outside the flows at which it was tested, so the flow and energy aren't known. |
| At least | The cell is beyond its readings, but they show that it gives this much or more at 50 Hz. |
| Shut out, or Can't lift | A pump's measured head at no flow can't open its check valve. This is never recommended. |
| Needs data | A pump's readings, own pipes or efficiency are missing or wrong. |

The worksheet is saved in the browser as you type. You can undo changes, save it to a file and open it again, and export the results as CSV or print them.

## What's proved, and what's only tested

Stet's compiler proves these for every worksheet. The rules below say more exactly what's proved of each subject.

- A pump's curve is never extended beyond its typed readings.
- Pumps that run together share one outlet pressure.
- Every combination of available pumps appears exactly once.
- What's recommended meets the inflow, and no other choice that the rules allow uses less energy per cubic meter.
- "Still covered" means that whichever pump is lost, the others meet the inflow at the chosen level. Beyond their readings, that assumes that a pump gives no less against a lower pressure.

**The proofs start at the numbers in the fields.** Reading a number from text, telling that a row is blank, and the names of pumps, pipes and levels are only tested.

**They take the formulas as given.** Pipe loss and its place in the heads, speed, estimated power and energy are only tested. Every cell of generated worksheets is compared, at each of its frequencies, with a separate calculation in floating point. The figures for a day and the sum of solo flows are tested on examples.

**They stop before the screen.** Passing the chosen level and inflow to the rules, showing their answers, the wording and rounding, the notices, and everything that's drawn, saved or exported are only tested. The page tests read back the table, the advice, the chart and the sketch, and compare them with figures that were worked out apart from this program.

The proofs count in whole liters an hour and micrometers of head. They say what an answer is if one is returned, and not that the code never panics. The limits of 6 pumps and 12 levels, and any range or index that the compiler can't prove safe, are checked at run time.

## The rules

A cell *has figures* if it has a flow and an energy, so one that says "At least" has none. A *setting* is a combination of pumps at one frequency, which is 50 Hz unless it has a drive. What's proved of a cell holds at each of its frequencies, with the moved readings in place of the typed ones. What's proved of the advice and the loss test holds at the chosen level alone.

### Typing

- A worksheet holds up to 6 pumps and 12 levels, and a list of readings or pipes takes up to 200 rows.
- Numbers may have a decimal point or a comma, but no thousands separator.
- **A paste replaces only the cells that it covers.** A shorter paste keeps the old last rows, and pasting just flows and heads keeps the old powers. They still count, with no notice, so remove any that belong to an earlier test.
- An unfinished reading or pipe stops the figures that depend on it, since leaving it out could flatter them. A wholly blank row is skipped. A pump's efficiency is required even where every power was measured.
- No two rows share a label. A blank or repeated name gets a number, and a + by itself in a pump's name is shown as "plus".

**It's proved** that the station is the one that was typed. A curve has all of its pump's readings and no others, and every pipe that isn't blank is kept with its numbers. Flows, heads, powers, levels and the inflow lose nothing to rounding as they're read. The table is held back only if something that it needs is missing or wrong, and a pump only if its readings, own pipes or efficiency are.

### Flows and speeds

- A curve passes through each reading, and is straight between them. Its head must fall as the flow rises, so for a curve with a hump, start at the peak.
- A cell's flow is the sum of what its pumps give against one head, which is where their joint curve crosses the main's. Each pump's part is its flow there, with the head and power of its own curve.
- A cell has figures just when its pumps have their data, the curves cross within their readings, and every pump moves some sewage. Otherwise its remark gives the first of those that fails, and "Shut out" names just the pumps that are.
- A cell with figures has a speed for each pipe of the main at the whole flow, and for each running pump's own pipes at that pump's flow. It warns just when one is below the limit. Other cells have no speeds and no such warning.
- Pipes run full, at a steady flow, with Darcy-Weisbach losses and a fixed friction factor. Air pockets, high points in the main, cavitation and surge aren't modeled.
- Flows and speeds are rounded down, so that one that falls short never looks enough. The pumps' parts may therefore add up to a little less than their total.

**It's proved** that the first four of these hold, and that each cell is worked out for its own pumps and level. A curve is only ever asked about flows from its first reading to its last. In a cell with figures, each pump works within its typed flows, and never has more head than it was typed to have at that flow or a lower one. Where both cells have figures, no pump gives more in company than alone. That the table and the CSV quote the slowest speed is only tested.

### Energy

- Energy comes from the measured power where the readings on both sides have it. Elsewhere it comes from the pump's overall efficiency (65% until you change it), and is marked ≈.
- A mistyped power is left out, and the results say so. That reading's flow and head still count. A power that would make the pump over 100% efficient counts as mistyped, and where the line between two readings would, the energy is estimated.
- A pump whose highest power is more than five times its lowest gets a warning that gives those two. It stands under the readings, and beside the results if the pump is available. The powers are still used. One that's left out as mistyped doesn't count, but one whose flow or head is unfinished does. A smaller slip that leaves the power possible isn't noticed.
- Measured power is counted in whole watts, which can shift the last digit of a tiny pump's energy, and so a near tie.

**It's proved** that a mistyped power costs only that power, and that a measured one is never less than what the sewage receives. A power is an estimate just where the readings give no such power. Finding the powers that are too far apart is proved too. Which pumps are warned of beside the results, and that one estimated pump makes its whole cell an estimate, are only tested.

### The pick

- **A setting qualifies if it has figures and meets the inflow.** Below 50 Hz it must also not settle. There's no margin, so if you want one, add it to the inflow.
- **"Most economical" is the qualifying setting with the least kWh/m³.** A tie, to a millionth of a kWh/m³, goes to fewer pumps, and then to the higher frequency.
- A pick that settles is still the pick, but says so, and names the cheapest qualifying setting that doesn't. If there's none, it says that nothing in the table meets the inflow without that risk. It says that nothing is known to, where a 50 Hz cell at that level is beyond its readings or needs data.
- Estimated energy competes with measured. When the pick's energy is wholly measured, and a setting with estimated energy also qualifies, the advice names the cheapest such rival, with ties settled as for the pick. It may be the pick's own pumps at another frequency. A pick that's marked ≈ gets no such note, nor does the loss test.

**It's proved** that there's a pick whenever a setting qualifies, that it has only available pumps, and that the pick, the alternative that doesn't settle and the rival are chosen as above. What's said where there's no such alternative, and where the "Most economical" mark stands, are only tested.

### When no setting qualifies

The verdict then comes from the 50 Hz cells.

- If an "at least" flow meets the inflow, the advice is headed "Known to be enough". It takes the fewest pumps that have such a flow, then the greatest flow, to the liter an hour, and then the earlier row. It says that settling isn't checked, and for several pumps that one may be shut out. That isn't a pick: it has no costs or mark, and the detail doesn't follow it.
- Failing that, it's "Nothing is enough" if every cell falls short or says that a pump is shut out, and otherwise "Nothing is known to be enough".
- Either of those gives "The most in the table", which is the greatest flow that a cell shows. If that's an "at least" flow, it says so. A tie, to the liter an hour, goes to a known flow, and then to the earlier row.

**It's proved** that the verdict, its pumps and its flow are chosen this way, and that those pumps are available. That none of the pumps which are called enough is known to be shut out is only tested. So is the reason for writing off a cell that has a pump shut out, which is that fewer pumps give as much.

### Losing a pump

- Each available pump is lost in turn, and the same choice is made among the rows without it. The cautions of "Known to be enough" aren't repeated.
- It's "Still covered" just when each loss leaves other available pumps with a qualifying setting, or with an "at least" flow that meets the inflow.
- It's "Not covered" just when, after some loss, no setting qualifies and every remaining 50 Hz cell falls short or says that a pump is shut out. Otherwise it's "Not known to be covered".

**It's proved** that the fallbacks and the verdict are chosen this way.

### Levels

- Every valid level has a column, from the lowest up.
- The advice starts at the lowest level, which is the hardest to pump from. Choosing a cell also chooses its level. The advice goes back to the lowest when the chosen level is gone, or another worksheet is opened.
- A level is unfinished if its height is missing or invalid, unless its row is wholly blank. While one is, the advice gives no pick and no loss test, whichever level is chosen. It names each such level and asks for its height. That level has no column, but the other columns, their marks, the detail and the CSV are still given. Once it's put right, the advice returns at the chosen level, or else the lowest.
- A level above the discharge level gets a warning to check its sign, under Levels, beside the results and on the printout, whichever level is chosen. The figures and the advice are still given. There's no warning while the discharge level is missing or invalid, and a slip that stays at or below it isn't noticed.

**It's proved** that every valid level has its column. So is finding just the unfinished levels, and just those above the discharge, with their own names and heights. Keeping the chosen level, holding the advice back and showing the warnings are only tested.

### Beyond the readings

- "At least" takes a pump that runs past its last reading to give just that reading's flow, so for one pump that's the whole answer. Any others give what their curves say, and all share one outlet pressure. The flow is for 50 Hz, is rounded down, and has no energy, speeds or mark.
- A cell has no such flow if that pressure pushes a pump back before its first reading, even if another runs past its last. Nothing that was measured says how little that pump gives.
- Only the cell's total is promised. If one pump proves stronger than its last reading, another gives less, and may fall before its first reading or be shut out. A pipe may also be too slow, with no warning. A pump that's shut out already adds nothing, so the advice names the row without it.
- The detail and the CSV don't give the "at least" flow. If the detail names several pumps as beyond their readings, that's true of at least one.
- "Left out for lack of data" counts the 50 Hz cells that need data or are beyond their readings, even those with an "at least" flow. It adds "at 50 Hz" when one of those qualifies at a lower frequency.

**It's proved** which cells have an "at least" flow, and what it is. However the curves go on, the real total is no less, so long as a pump gives no less against a lower pressure. A test also cuts curves short, and checks each such flow against the whole curves. That a pump which is named as beyond its readings really would be is only tested.

### Variable-speed drives

- A lowest frequency is a whole number from 30 to 49 Hz, with no decimals. Blank means no drive. Anything else is marked, the pump stays at 50 Hz, and the results say so.
- A setting's frequency is a whole number, up to 50 Hz. Its pumps with drives all run at that frequency, none below its own lowest, and the others stay at 50 Hz.
- Readings are taken at 50 Hz. At f Hz, each reading's flow is multiplied by f/50, its head by the square of that, and its power by the cube. The curve ends at these moved readings. Pipes and efficiency don't change, and a power that's left out as mistyped stays out. This ignores the extra losses in the motor and the drive, so a real saving will be somewhat smaller.
- A cell keeps its 50 Hz figures or remark, and adds its cheapest qualifying setting if that's slower. Without an inflow, nothing is added. "Most economical" stands under the figures that earned it. When an available pump has a drive, the CSV has four last columns for the added setting.
- The advice names a pump that has a drive with its frequency, even at 50 Hz.
- A slowed pick is compared with the cheapest 50 Hz cell that's enough, if there is one, even if that settles. The saving is marked ≈ if either is, and left out if it rounds to 0 kWh a day.

**It's proved** that a pump has a drive just when its lowest frequency is valid, and that this is the one that was typed. A cell is worked out at each frequency that its drives allow, and at no other. Any typed curve can be slowed. Only the readings of a pump with a drive change, and they move as above, to within a liter an hour, a micrometer and a watt. The pick, the alternative, the rival and the fallbacks run no pump below its lowest frequency, and below 50 Hz have no pipe that's slower than the limit. Choosing the added setting and the cell to compare with is proved too, and that cell is no cheaper than the pick. The saving's kWh a day, its ≈ and leaving out a 0 are only tested.

### The detail's frequency

- The detail of a cell with a drive can be stepped through its frequencies. It gives each setting's flow and energy, or its remark, and a warning quotes the moved readings. Stepping changes neither the advice nor the table.
- It starts at the cell's added setting, or else 50 Hz. It starts over when it shows another cell or another worksheet is opened, when the inflow changes, or when the drives no longer allow its frequency. Through other edits it stays where it was stepped to, also while there's no table.
- Typing a number key by key leaves it at the same frequency as pasting does. If a half-typed number shows another cell or takes the drive away, that only counts once you leave the field or click. A new inflow, or a valid lowest frequency above the detail's, counts at once.

These are only tested.

### On the screen and on paper

- A valid number shows whole in its field, with all of its decimals. Its column widens, up to 12 characters, and the names give way. If that isn't enough, as on a narrow phone, the rows scroll sideways.
- On the chart, the operating point's flow moves aside where the inflow's line would cross it.
- The printout has every column on upright A4, the whole station name, and the whole name and height of the advice's level. Names wrap, also within a word.

These are only tested, the fields from 320 to 1400 pixels and the printout at A4's width. Its page breaks, and dark mode, have only been looked at.

## The code

    stet test       # needs Chromium too
    stet prove
    stet release    # writes the site to site/dist

| In site/src | You'll find |
|-|-|
| rules/ | The hydraulics and the advice, with their claims. advice_spec.stet and advice_proofs.stet are only for proofs. |
| sheet/ | What's typed, and how it's read. meaning.stet and never_flattered.stet are only for proofs. |
| worksheet.stet, selection.stet, detail_frequency.stet | The state, which is the open worksheet, the chosen cell and the detail's frequency. |
| wording.stet, notices.stet | The sentences about the results, and those about doubtful entries. |
| views/ | What draws the page. |
| model.tests, page_helpers.tests | The separate calculation, and what the page tests share. |

Speed is measured by hand, on an optimized build in Chromium. With six drives and twelve levels, a keystroke takes about 0.5 s, or under 0.1 s in the inflow. With 200 rows in every list, or the largest flows that can be typed, it takes about 1 s.

The page uses Stet's look, data table, tabs, menus, dialog, toasts, tooltips, shortcuts, undo, file button and icons. It leaves out the data table's spreadsheet grid, which keeps an edit only once it's finished and can't add rows for a paste. Plain fields in the table's cells update the results at each key, and can hold a half-typed number. It also leaves out resizable panes, since the page scrolls as one sheet and stacks on a phone. The frequency has the browser's own slider, since Stet's is for two thumbs. Stet has no part for charts, so the chart and the sketch are SVG.
