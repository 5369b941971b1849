// The list of pumps, of which one at a time is open for editing.
import icons { Icon }
import ../figures
import ../notices
import ../rules/balance { max_pumps }
import ../rules/curve { Curve, CurveError }
import ../sheet/entries { reading_entries, reading_from }
import ../sheet/interpret { pump_names, pump_of, readings_of }
import ../sheet/sheet { TypedPump }
import ../worksheet
import ./entry_table { EntryTable }
import ./number_field { NumberField }
import ./pipes_form { PipeTable }
import ./tags { PumpTag }

// On a narrow screen the results come below the form, so that starts out folded.
var opened: Int? = if Window.matches_media("(min-width: 64rem)") { 0 } else { none }

live is_full = worksheet.typed.pumps.size == max_pumps

fn add(pump: TypedPump) {
  worksheet.change(it => it.add_pump(pump))
  @opened = worksheet.typed.pumps.size - 1
}

fn remove(position: Size) {
  worksheet.change(it => { _ = it.pumps.remove(position) })
  @opened = none
}

pub view PumpsForm() {
  live names = pump_names(worksheet.typed)

  for i, pump in worksheet.typed.pumps key i {
    <section class="pump">
      <header>
        <button
          class="plain opener"
          aria-label="Edit {@names[i]}"
          aria-expanded={@opened == i}
          on.click={@opened = if @opened == i { none } else { i }}
        >
          <Icon name={icons.chevron_right} class="chevron"/>
          <PumpTag position={i} name={@names[i]}/>
          <span class="note">{summary_of(pump)}</span>
        </button>
        <label class="note">
          <input
            type="checkbox"
            role="switch"
            aria-label="{@names[i]} available"
            checked={pump.is_available}
            on.change={worksheet.change(it => it.pumps[i].is_available = checked)}
          />
          "Available"
        </label>
      </header>
      if @opened == i {
        <PumpFields position={i} pump={pump} name={@names[i]}/>
      }
    </section>
  }
  <button disabled={@is_full} on.click={add(TypedPump { name: "" })}>
    <Icon name={icons.plus}/>"Add pump"
  </button>
  if @is_full {
    <p class="note">"A worksheet holds up to {max_pumps} pumps."</p>
  }
}

view PumpFields(position: Size, pump: TypedPump, name: Str) {
  fn save(changed: TypedPump) { worksheet.change(it => it.pumps[position] = changed) }

  <hgroup>
    <h3>"Test readings"</h3>
    <p class="note">
      "Head is the total lifting height across the pump. Electrical power is optional. "
      "You can paste rows from a spreadsheet."
    </p>
  </hgroup>
  <EntryTable
    noun="reading"
    kinds={reading_entries}
    rows={pump.readings.map(reading => reading.cells())}
    on.change={save(TypedPump { ..pump, readings: value.map(reading_from) })}
  />
  if curve_problem(pump) is some(problem) { <p class="problem">{problem}</p> }
  if notices.power_slip(name, pump.readings) is some(notice) { <p class="caution">{notice}</p> }
  <hgroup>
    <h3>"Its own pipes"</h3>
    <p class="note">"The suction pipe and riser, up to the outlet that all pumps share."</p>
  </hgroup>
  <PipeTable
    noun="own pipe"
    pipes={pump.branch}
    on.change={save(TypedPump { ..pump, branch: value })}
  />
  <div class="pair">
    <label>
      "Pump name"
      <input
        value={pump.name}
        autocomplete="off"
        on.input={save(TypedPump { ..pump, name: value })}
      />
    </label>
    <NumberField
      kind={:efficiency}
      text={pump.efficiency}
      on.change={save(TypedPump { ..pump, efficiency: value })}
    />
  </div>
  <p class="note">
    "Where the power is missing or impossibly low, energy is estimated from the efficiency and marked ≈."
  </p>
  <NumberField
    kind={:lowest_frequency}
    text={pump.lowest_frequency}
    is_optional={true}
    on.change={save(TypedPump { ..pump, lowest_frequency: value })}
  />
  <p class="note">
    "For a variable-speed drive. Leave it blank if there's none. Readings are taken at 50 Hz."
  </p>
  <div class="row">
    <button class="small" disabled={@is_full} on.click={add(pump)}>
      <Icon name={icons.copy_icon}/>"Copy {name}"
    </button>
    <button class="small" on.click={remove(position)}>
      <Icon name={icons.trash_2}/>"Remove {name}"
    </button>
  </div>
}

fn summary_of(typed: TypedPump) -> Text {
  pump = pump_of(typed, typed.name) else return "Needs data"
  "{figures.flow(pump.curve.first().flow)} to {figures.flow(pump.curve.last().flow)} m³/h"
}

// The table of readings explains an unfinished one.
fn curve_problem(pump: TypedPump) -> Text? {
  _ = Curve(try readings_of(pump.readings)) catch error { return explain(error) }
  none
}

fn explain(error: CurveError) -> Text {
  match error {
    :too_few => "A curve needs at least two readings."
    :same_flow(flow) => "Two readings are at {figures.flow(flow)} m³/h. Keep one of them."
    :not_falling(from, to) => {
      stretch = "from {figures.flow(from)} to {figures.flow(to)} m³/h"
      "The head doesn't fall {stretch}. If the curve really has a hump, start at its peak."
    }
  }
}
