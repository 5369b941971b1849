// The expected inflow, what to run for it, and what happens if a pump is lost.
import icons { Icon }
import ../figures
import ../rules/advice {
  CellFlow, Choice, Verdict, added_setting, advise, baseline, cheapest_clean, estimated_rival,
  unanswered,
}
import ../rules/duty_table { Row }
import ../rules/standby { Coverage, standby_for }
import ../rules/station { Level, Station }
import ../rules/units { full_speed }
import ../selection
import ../wording
import ../worksheet
import ./number_field { NumberField }
import ./tags { PumpTag, PumpTags }

fn set_inflow(text: Str) {
  worksheet.change(it => it.inflow = text)
  selection.follow_pick()
}

pub view AdvicePanel(station: Station, rows: List<Row>) {
  <section class="panel advice" aria-label="Advice">
    <div class="question">
      <NumberField
        kind={:inflow}
        text={worksheet.typed.inflow}
        is_optional={true}
        on.change={set_inflow(value)}
      />
      <LevelChooser levels={station.levels}/>
    </div>
    if not worksheet.levels_without_height.is_empty() {
      <div class="held-back">
        <h2>"No advice while a level is unfinished"</h2>
        <WantedHeights/>
      </div>
    } else if worksheet.inflow is some(inflow) {
      <Recommendation station={station} rows={rows} level={selection.column} inflow={inflow}/>
      <LossTest station={station} rows={rows} level={selection.column} inflow={inflow}/>
    } else {
      <p class="invitation muted">
        "Type an inflow to find the most economical pumps, and to test losing one."
      </p>
    }
  </section>
}

view LevelChooser(levels: List<Level>) {
  // An option's value is its level's name, which no other column has.
  fn choose(name: Str) {
    column = levels.find_where(level => level.name == name) else panic("each option has a column")
    selection.choose_column(column)
  }

  <label>
    "At water level"
    <select
      class="screen-only"
      aria-label="At water level"
      value={levels[selection.column].name}
      on.change={choose(value)}
    >
      for level in levels key level.name {
        <option value={level.name}>{wording.level_label(level)}</option>
      }
    </select>
  </label>
  <p class="paper-only">{wording.level_label(levels[selection.column])}</p>
}

pub view WantedHeights() {
  <ul class="wanted-heights">
    for name in worksheet.levels_without_height { <li>"Give a valid height for {name}."</li> }
  </ul>
}

view Recommendation(station: Station, rows: List<Row>, level: Size, inflow: Int) {
  verdict = advise(rows, level, inflow)
  left_out = unanswered(rows, level)
  is_answered_slowed =
    rows.any(row => unanswered([row], level) > 0 and added_setting(row, level, inflow) is not none)
  scope = if is_answered_slowed { " at {full_speed} Hz" } else { "" }

  <div class="recommendation">
    <h2>
      if verdict is :met_at_least(_) { "Known to be enough" } else { "Most economical" }
    </h2>
    match verdict {
      :met(choice) => {
        <p class="headline">
          "Run " <PumpTags station={station} pumps={choice.pumps} hertz={choice.hertz}/>
        </p>
        <Costs choice={choice} inflow={inflow}/>
        if baseline(rows, level, inflow) is some(other)
            and saving(station, choice, other, inflow) is some(sentence) {
          <p class="saving">{sentence}</p>
        }
        if choice.duty.settles() {
          <p class="caution">
            "Sewage may settle. {cleaner_way(station, cheapest_clean(rows, level, inflow), left_out)}"
          </p>
        }
        if estimated_rival(rows, level, inflow) is some(rival) {
          <p class="caution rival">
            "{wording.setting(station, rival)} is also enough, "
            "but its {wording.energy(rival.duty)} kWh/m³ is only an estimate."
          </p>
        }
      }
      :met_at_least(enough) => {
        <p class="headline met-at-least">
          <PumpTags station={station} pumps={enough.pumps} hertz={full_speed}/>" is enough."
        </p>
        <p>"It {gives_at_least(enough)}, and its energy isn't known."</p>
        <p class="caution">
          if enough.pumps.size() == 1 {
            "Settling isn't checked."
          } else {
            "Settling isn't checked, and a pump may be shut out."
          }
        </p>
      }
      :short(most) => <NoPick headline="Nothing is enough" station={station} most={most}/>
      :unknown(most) => <NoPick
        headline="Nothing is known to be enough"
        station={station}
        most={most}
      />
    }
    if left_out > 0 {
      <p class="note">
        "Left out for lack of data: {left_out.with_noun("combination", "combinations")}{scope}."
      </p>
    }
  </div>
}

view Costs(choice: Choice, inflow: Int) {
  duty = choice.duty

  <ul class="costs">
    <li><b>{figures.flow(duty.flow)}</b>" m³/h"</li>
    <li><b>{wording.energy(duty)}</b>" kWh/m³"</li>
    <li><b>{duty.hours_a_day(inflow).to_fixed(1)}</b>" hours a day"</li>
    <li>
      <b>{wording.marked(duty.kwh_a_day(inflow).to_fixed(0), duty.is_estimate())}</b>" kWh a day"
    </li>
  </ul>
}

view NoPick(headline: Str, station: Station, most: CellFlow?) {
  <p class="headline fails">{headline}</p>
  if most is some(greatest) {
    <p>
      "The most in the table is "
      if greatest.is_at_least { "at least " }
      "{figures.flow(greatest.flow)} m³/h, from {wording.pumps_at(station, greatest.pumps, full_speed)}."
    </p>
  }
}

fn gives_at_least(enough: CellFlow) -> Text {
  "gives at least {figures.flow(enough.flow)} m³/h, beyond its readings"
}

fn saving(station: Station, pick: Choice, other: Choice, inflow: Int) -> Text? {
  kwh = (other.duty.kwh_a_day(inflow) - pick.duty.kwh_a_day(inflow)).to_fixed(0)
  if kwh == "0" { return none }
  figure = wording.marked(kwh, pick.duty.is_estimate() or other.duty.is_estimate())
  "Saves {figure} kWh a day against {wording.setting(station, other)}."
}

fn cleaner_way(station: Station, clean: Choice?, left_out: Int) -> Text {
  choice = clean else {
    if left_out > 0 {
      return "Nothing is known to meet the inflow without that risk."
    }

    return "Nothing in the table meets the inflow without that risk."
  }

  "{wording.setting(station, choice)} keeps it moving, at {wording.energy(choice.duty)} kWh/m³."
}

data Banner { headline: Str, tone: Literal }

table banner_for(coverage: Coverage) -> Banner {
  :covered   => Banner { headline: "Still covered", tone: "holds" }
  :uncertain => Banner { headline: "Not known to be covered", tone: "doubt" }
  :uncovered => Banner { headline: "Not covered", tone: "fails" }
}

view LossTest(station: Station, rows: List<Row>, level: Size, inflow: Int) {
  outcome = standby_for(station, rows, level, inflow) else return
  banner = banner_for(outcome.coverage)

  <div class="loss-test">
    <h2>"If one pump is lost"</h2>
    <p class="headline {banner.tone}">
      <Icon
        name={if outcome.coverage is :covered { icons.shield_check } else { icons.shield_alert }}
      />
      {banner.headline}
    </p>
    <ul class="losses">
      for loss in outcome.losses key loss.pump {
        <li>
          <span class="muted">
            "Without " <PumpTag position={loss.pump} name={station.slots[loss.pump].name}/>": "
          </span>
          <span class.fails={loss.verdict is :short(_)}>
            {fallback(station, loss.verdict, inflow)}
          </span>
        </li>
      }
    </ul>
  </div>
}

fn fallback(station: Station, verdict: Verdict, inflow: Int) -> Text {
  match verdict {
    :met(choice) => {
      warning = if choice.duty.settles() { ", but may settle" } else { "" }
      "{wording.setting(station, choice)} gives {figures.flow(choice.duty.flow)} m³/h{warning}"
    }
    :met_at_least(enough) =>
      "{wording.pumps_at(station, enough.pumps, full_speed)} {gives_at_least(enough)}"
    :short(some(most)) => {
      shortfall = figures.shortfall(inflow - most.flow)
      "{wording.pumps_at(station, most.pumps, full_speed)} is {shortfall} m³/h short"
    }
    :short(none) => "nothing is pumped"
    :unknown(_) => "the readings can't tell"
  }
}
