# Pump Station Duty Table

A worksheet for a sewage pumping station. It crosses pump test readings with pipe losses, and shows the flow and the energy per cubic meter of every pump combination at every water level. It runs in the browser, with no server. It's written in Stet, whose pages are experimental, and has only been tried in Chromium.

    stet run --watch    # serves it at http://127.0.0.1:8080
    stet test           # needs Node 22.15 or later, and Chromium
    stet prove
    stet release        # writes the site to site/dist

## Using it

It opens on a made-up station. Change that, or choose **New station** from the ⋯ menu.

1. Under **Pumps**, type or paste each pump's readings of flow and head, with the electrical power if you have it. Add the pump's own pipes, give its lowest frequency if it has a variable-speed drive, and switch off any pump that's out of service.
2. Under **Pipes**, give the shared main. Under **Levels**, give the wet-well levels and the discharge level, in meters NAP.
3. Read the table. Choose a cell to see where the curves meet, each pump's part and the speed in each pipe. If it has a drive, step through its frequencies there.
4. Type an expected inflow. The table marks the most economical combination at each level, and the advice tests losing each pump at the level that's chosen.

| A cell that says | Means |
|-|-|
| Settles | Sewage is slower than your limit (0.70 m/s at first) in the main or in a running pump's own pipes. |
| Beyond readings | A pump would work outside the flows at which it was tested, so its flow and energy aren't known. If the cell's detail names several, that's true of at least one. |
| At least | The cell is beyond its readings, but they show that it gives this much or more at 50 Hz. |
| Shut out, or Can't lift | A pump's measured head at no flow can't open its check valve. This is never recommended. |
| Needs data | A pump's readings, own pipes or efficiency are missing or wrong. |

The worksheet is saved in the browser as you type. It can be undone, saved to a file and opened again, and the results can be exported as CSV or printed. Numbers may have a decimal point or a comma, but no thousands separator.

## Beyond the last readings

- **"At least" takes a pump that runs past its last reading to give just that reading's flow.** Any others give what their curves say, and all share one outlet pressure. No curve is extended. It assumes only that a pump gives no less against a lower pressure. The figure is for 50 Hz, is rounded down, and has no energy, speeds or mark.
- **A cell has no such figure if that pressure pushes a pump back before its first reading,** even if another runs past its last. Nothing that was measured says how little that pump gives.
- **The figure is for the whole cell.** If one pump proves stronger than its last reading, another gives less, and may fall before its first reading or be shut out, but the total holds. A pump that's shut out already adds nothing, so the row without it is the one that the advice names.
- **Where no setting qualifies, the advice takes the fewest pumps whose figure meets the inflow,** then the greatest figure, to the liter an hour, and then the earlier row. It's headed "Known to be enough", and says that settling isn't checked, and for several pumps that one may be shut out. That isn't a pick: it has no costs or mark, and the detail doesn't follow it.
- **The loss test does the same among the rows that are left,** and counts that loss as covered. It doesn't repeat those cautions.
- **"The most in the table" counts these figures too,** and then says "at least". A tie, to the liter an hour, goes to a known flow, and then to the earlier row.
- **The detail and the CSV don't give the figure,** and its cell still counts as "Left out for lack of data".

## Variable-speed drives

- **A lowest frequency is a whole number from 30 to 49 Hz,** with no decimals. Blank means no drive. Anything else is marked, the pump stays at 50 Hz, and the results say so.
- **Readings are taken at 50 Hz.** At f Hz, each reading's flow is multiplied by f/50, its head by the square of that, and its power by the cube. The curve ends at these moved readings. Pipes and efficiency don't change, and a power that's left out as mistyped stays out.
- **This ignores the extra losses in the motor and the drive,** so a real saving will be somewhat smaller.
- **A setting is a combination at one whole frequency,** up to 50 Hz. Its pumps with drives all run at that frequency, none below its own lowest, and the others stay at 50 Hz.
- **A setting qualifies if it has figures and meets the inflow.** Below 50 Hz it must also not settle. The pick, the alternative that doesn't settle, the estimated rival and each fallback are chosen among all that qualify. Where none does, the verdict comes from the 50 Hz cells.
- **The advice names a pump that has a drive with its frequency,** even at 50 Hz. A slowed pick is compared with the cheapest 50 Hz cell that's enough, if there is one, even if that settles. The saving is marked ≈ if either is, and left out if it rounds to 0 kWh a day.
- **"Left out for lack of data" counts the 50 Hz cells.** It adds "at 50 Hz" when one of those qualifies at a lower frequency.
- **A cell keeps its 50 Hz figures or remark, and adds its cheapest qualifying setting if that's slower.** "Most economical" stands under the figures that earned it. When an available pump has a drive, the CSV has four last columns for the added setting. Without an inflow, nothing is added.
- **The detail starts at the added setting, or else 50 Hz.** It starts over when it shows another cell, when the inflow changes, or when the drives no longer allow its frequency. Through other edits it stays where it was stepped to, also while there's no table. It gives that setting's flow and energy, or its remark, and a warning quotes the moved readings. Stepping changes neither the advice nor the table.
- **Typing a number key by key leaves the detail at the same frequency as pasting it.** If a half-typed number shows another cell or takes the drive away, that only counts once you leave the field or click. A new inflow, or a valid lowest frequency above the detail's, counts at once.

## What the brief left open

- **Energy needs more than flow and head.** It uses measured power where the readings on both sides have it. Elsewhere it uses the pump's overall efficiency (65% until you change it), and is marked ≈.
- **"Most economical" is the least kWh/m³** among the settings that qualify. A tie, to a millionth of a kWh/m³, goes to fewer pumps, and then to the higher frequency. A pick that settles is still the pick, but says so, and names the cheapest one that doesn't. If there's none, it says that nothing in the table meets the inflow without that risk, or that nothing is known to, where a 50 Hz cell at that level is beyond its readings or needs data.
- **A pick has no margin.** If you want one, add it to the inflow.
- **Estimated energy competes with measured.** When the pick's energy is wholly measured, and a setting with estimated energy also qualifies, the advice names the cheapest such rival, with ties settled as for the pick. It may be the pick's own pumps at another frequency. A pick that's marked ≈ gets no such note, nor does the loss test.
- **The advice starts at the lowest level,** which is the hardest to pump from. It goes back there when the chosen level is gone, or another worksheet is opened.
- **A curve is straight between readings, and its head must fall** as the flow rises. For a curve with a hump, start at the peak.
- **An unfinished reading or pipe stops the figures that depend on it,** since leaving it out could flatter them. A wholly blank row is skipped.
- **While a level is unfinished, the advice gives no pick and no loss test,** whichever level is chosen. It names each such level and asks for its height. A level is unfinished if its height is missing or invalid, unless its row is wholly blank. It has no column, and the other columns, their marks, the detail and the CSV are still given. Once it's put right, the advice returns at the chosen level, or else the lowest.
- **A level above the discharge level gets a warning to check its sign,** under Levels, beside the results and on the printout, whichever level is chosen. The figures and the advice are still given. There's none while the discharge level is missing or invalid. A slip that stays at or below the discharge level isn't noticed.
- **A mistyped power is left out,** and the results say so. That reading's flow and head still count. A power that would make the pump over 100% efficient counts as mistyped, and where the line between two readings would, the energy is estimated.
- **A pump whose highest power is more than five times its lowest gets a warning,** under its readings, and beside the results if it's available. The powers are still used. One that's left out as mistyped doesn't count, but one whose flow or head is unfinished does. A smaller slip that leaves the power possible isn't noticed.
- **Flows and speeds are rounded down,** so that one that falls short never looks enough. The pumps' parts may therefore add up to a little less than their total.
- **Measured power is counted in whole watts,** which can shift the last digit of a tiny pump's energy, and so a near tie.
- **Pipes run full, at a steady flow,** with Darcy-Weisbach losses and a fixed friction factor. Air pockets, high points in the main, cavitation and surge aren't modeled.
- **No two rows share a label.** A blank or repeated name gets a number, and a + by itself in a pump's name is shown as "plus".
- **On the chart, the operating point's flow moves aside** where the inflow's line would cross it.
- **The printout has every column on upright A4,** the whole station name, and the whole name and height of the advice's level. Names wrap, also within a word.
- **A valid number shows whole in its field, with all of its decimals.** Its column widens, up to 12 characters, and the names give way. If that isn't enough, as on a narrow phone, the rows scroll sideways.
- A worksheet holds up to 6 pumps and 12 levels, and a list of readings or pipes takes up to 200 rows.

## The rules, and how they're checked

The proofs count in whole liters an hour and micrometers of head. They say what an answer is if one is returned, and not that the code never panics. What they say of a cell holds at each of its frequencies, with the moved readings in place of the typed ones. A cell "with figures" has a flow and an energy, so one that says "At least" isn't among them. What they say of the advice and the loss test holds at the chosen level alone.

| Rule | What's proved |
|-|-|
| The station is the one that was typed | A pump's curve has all of its own typed readings and no others, and a mistyped power costs only that power. Every pipe that isn't blank is kept with its typed numbers, and every valid level has a column, from the lowest up. A pump has a drive just when its lowest frequency is valid, and that's the one that was typed. Flows, heads, powers, levels and the inflow lose nothing to rounding as they're read. The table is held back only if something that it needs is missing or wrong, and a pump only if its readings, own pipes or efficiency are. The efficiency is required even where every power was measured. |
| Curves are never extended | In every cell with figures, each pump works within its own typed flows, and never has more head than it was typed to have at that flow or a lower one. A curve is only ever asked for its head or power from its first reading to its last. It passes through each reading, and is straight between them. A power that's given as measured is never less than what the sewage receives, and it's an estimate just where the readings give no such power. |
| Slowing moves the readings | Only a pump with a drive changes, and only its readings do. Each moves by f/50, its square and its cube, to within a liter an hour, a micrometer and a watt. A slowed pump works between its moved flows, and never has more head than a moved reading at that flow or a lower one. A typed curve can be slowed to any frequency. |
| Pumps share one outlet pressure | A cell's flow is the sum of what its pumps give against one head, which is where their joint curve crosses the main's. Each pump's part is its flow there, with the head and power of its own curve. Where both cells have figures, no pump gives more in company than it does alone. |
| Every combination appears exactly once | The table has one row for each nonempty set of available pumps, and no other rows. Each cell is worked out for its own pumps and level, at 50 Hz and at each lower frequency that its drives allow, and at no other. Without a drive, that's 50 Hz alone. |
| A cell has figures or a true remark | It has figures just when its pumps have their data, the curves cross within their readings, and every pump moves some sewage. Otherwise it gives the first of those that fails. If that's "Shut out", it names just the pumps that are. That a pump which is named as beyond its readings really would be is only tested. |
| "At least" never flatters | However the curves go on, the real total is no less than the figure, so long as a pump gives no less against a lower pressure. The figure is the pumps' flow against one shared pressure, with any that's past its last reading held at that flow. A cell that's beyond its readings has one unless that pressure puts a pump before its first reading. For one pump, it's the last reading's flow. Only the total is promised: a pump may still be shut out, or a pipe too slow, with no warning. |
| Slow sewage gets a warning | A cell with figures has a speed for each pipe of the main at the whole flow, and for each running pump's own pipes at that pump's flow. It warns just when one is below the limit. That the table and the CSV quote the slowest is only tested. A cell without figures has no speeds and no such warning. |
| A recommendation meets the inflow | It has only available pumps, and together they give at least the inflow at that level and frequency. If any setting qualifies, one is recommended. None that qualifies uses less energy per cubic meter, or the same with fewer pumps, or with as many at a higher frequency. The alternative that doesn't settle is the cheapest such setting that qualifies. What's said where there's none is only tested. |
| Slowing is safe | The pick, the alternative, the rival and the fallbacks run no pump below its lowest frequency. Below 50 Hz, none of them has a pipe that's slower than the limit. |
| A saving is against the best 50 Hz cell | There's a cell to compare with just when the pick is slowed and a 50 Hz cell is enough. It's the cheapest of those, and no cheaper than the pick. The kWh a day, their ≈ and leaving out a 0 are only tested. |
| A cell adds its cheapest setting | What it adds is below 50 Hz and qualifies, and none of its other qualifying settings is better. If it adds nothing for an inflow, none qualifies or 50 Hz is the best. Where the "Most economical" mark stands is only tested. |
| An estimate that lost is named | A rival is named just when the pick's energy is wholly measured and a setting with estimated energy qualifies too. No such setting is cheaper than the one that's named, or wins a tie with it. That one estimated pump makes its whole cell an estimate is only tested. |
| Without a pick, it says what's known | Pumps are called enough just when no setting qualifies and an "at least" figure meets the inflow. They're all available, and the figure is their own 50 Hz cell's and meets the inflow. No row of fewer pumps has a figure that does. Among rows of as many it's the greatest, and the earliest of any that tie. That none of them is known to be shut out is only tested. Failing that, it's "Nothing is enough" if every 50 Hz cell falls short or says that a pump is shut out, and otherwise "Nothing is known to be enough". "The most in the table" is then a 50 Hz cell's own flow or "at least" figure, and no such cell has a greater one. A tie goes to a known flow, and then to the earlier row. |
| Losing a pump | Each available pump is lost in turn, and the same choice is made among the rows without it. It's "Still covered" just when each loss leaves other available pumps with a qualifying setting, or with an "at least" figure that meets the inflow. It's "Not covered" just when, after some loss, no setting qualifies and every remaining 50 Hz cell falls short or says that a pump is shut out. Otherwise it's "Not known to be covered". |
| Unfinished levels are found | Just the unfinished levels are listed. When none is, every level that isn't blank has its column. That the page holds the advice back for that list is only tested. |
| A level above the discharge is found | Just the valid levels that are higher than a valid discharge level are listed, each with its own name and height. That the page and the printout warn of them is only tested. |
| A likely slip in a power is found | A pump's powers are suspect just when one is more than five times another, among those that are valid and not known to be impossibly low. The two that are given are the lowest and the highest of those. Which pumps are warned of beside the results is only tested. |

**The proofs start at the numbers in the fields.** Reading a number from text, telling that a row is blank, and the names of pumps, pipes and levels are only tested.

**They take the formulas as given.** Pipe loss and its place in the heads, speed, estimated power and energy are only tested. So is the reason for writing off a cell that has a pump shut out, which is that fewer pumps give as much. For these, model.tests compares every cell of generated worksheets, at each of its frequencies, with a separate calculation in floating point. It also cuts curves short, and checks each "at least" figure against the whole curves. The figures for a day and the sum of solo flows are tested on examples.

**They stop before the screen.** Passing the chosen level and inflow to the rules, showing their answers, stepping through the frequencies, the wording and rounding, the notices of what's left out, and everything that's drawn, saved or exported are only tested. The page tests read back the table, the advice, the chart and the sketch, and compare them with figures that were worked out apart from this program. Tests measure the number fields from 320 to 1400 pixels, and the print layout at A4's width. Its page breaks, and dark mode, have only been looked at.

The limits of 6 pumps and 12 levels, and any range or index that the compiler can't prove safe, are checked at run time.

Speed is measured by hand, on an optimized build in Chromium. With six drives and twelve levels, a keystroke takes about 0.5 s, or under 0.1 s in the inflow. With 200 rows in every list, or the largest flows that can be typed, it takes about 1 s.

## The code

In site/src, rules/ has the hydraulics and their claims, sheet/ has what's typed and how it's read, and views/ draws the page. rules/advice_spec.stet, rules/advice_proofs.stet, sheet/meaning.stet and sheet/never_flattered.stet are only for proofs. The state is in worksheet.stet, selection.stet and detail_frequency.stet.

The page uses Stet's look, data table, tabs, menus, dialog, toasts, tooltips, shortcuts, undo, file button and icons. It leaves out the data table's spreadsheet grid, which keeps an edit only once it's finished and can't add rows for a paste. Plain fields in the table's cells update the results at each key, and can hold a half-typed number. It also leaves out resizable panes, since the page scrolls as one sheet and stacks on a phone. The frequency has the browser's own slider, since Stet's is for two thumbs. Stet has no part for charts, so the chart and the sketch are SVG.
