// The expected inflow, what to run for it, and what happens if a pump is lost.
import icons { Icon }
import ../figures
import ../rules/advice {
  CellFlow, Choice, advise, baseline, cheapest_clean, estimated_rival, is_answered_slowed,
  unanswered,
}
import ../rules/duty_table { Row }
import ../rules/standby { Coverage, standby_for }
import ../rules/station { Level, Station }
import ../rules/units { full_speed }
import ../selection
import ../wording
import ../worksheet
import ./number_field { NumberField }
import ./tags { PumpTag, PumpTags }
import ./wanted_heights { WantedHeights }

fn set_inflow(text: Str) {
  worksheet.change(it => it.inflow = text)
  selection.follow_pick()
}

pub view AdvicePanel(station: Station, rows: List<Row>) {
  <section class="panel advice" aria-label="Advice">
    <div class="question">
      <NumberField
        kind={:inflow}
        text={worksheet.typed.inflow}
        is_optional={true}
        on.change={set_inflow(value)}
      />
      <LevelChooser levels={station.levels}/>
    </div>
    if not worksheet.levels_without_height.is_empty() {
      <div class="held-back">
        <h2>"No advice while a level is unfinished"</h2>
        <WantedHeights/>
      </div>
    } else if worksheet.inflow is some(inflow) {
      <Recommendation station={station} rows={rows} level={selection.column} inflow={inflow}/>
      <LossTest station={station} rows={rows} level={selection.column} inflow={inflow}/>
    } else {
      <p class="invitation muted">
        "Type an inflow to find the most economical pumps, and to test losing one."
      </p>
    }
  </section>
}

view LevelChooser(levels: List<Level>) {
  // An option's value is its level's name, which no other column has.
  fn choose(name: Str) {
    column = levels.find_where(level => level.name == name) else panic("each option has a column")
    selection.choose_column(column)
  }

  <label>
    "At water level"
    <select
      class="screen-only"
      aria-label="At water level"
      value={levels[selection.column].name}
      on.change={choose(value)}
    >
      for level in levels key level.name {
        <option value={level.name}>{wording.level_label(level)}</option>
      }
    </select>
  </label>
  <p class="paper-only">{wording.level_label(levels[selection.column])}</p>
}

view Recommendation(station: Station, rows: List<Row>, level: Size, inflow: Int) {
  unanswered_count = unanswered(rows, level)

  <div class="recommendation">
    match advise(rows, level, inflow) {
      :met(pick) => <Pick station={station} rows={rows} level={level} inflow={inflow} pick={pick}/>
      :met_at_least(enough) => <KnownToBeEnough station={station} enough={enough}/>
      :short(most) => <NoPick headline="Nothing is enough" station={station} most={most}/>
      :unknown(most) => <NoPick
        headline="Nothing is known to be enough"
        station={station}
        most={most}
      />
    }
    if unanswered_count > 0 {
      <p class="note">
        {wording.unanswered(unanswered_count, is_answered_slowed(rows, level, inflow))}
      </p>
    }
  </div>
}

view Pick(station: Station, rows: List<Row>, level: Size, inflow: Int, pick: Choice) {
  <h2>"Most economical"</h2>
  <p class="headline">"Run " <PumpTags station={station} pumps={pick.pumps} hertz={pick.hertz}/></p>
  <Costs choice={pick} inflow={inflow}/>
  if baseline(rows, level, inflow) is some(other)
      and wording.saving(station, pick, other, inflow) is some(sentence) {
    <p class="saving">{sentence}</p>
  }
  if pick.duty.settles() {
    clean = cheapest_clean(rows, level, inflow)
    <p class="caution">{wording.settling_pick(station, clean, unanswered(rows, level))}</p>
  }
  if estimated_rival(rows, level, inflow) is some(rival) {
    <p class="caution rival">{wording.rival(station, rival)}</p>
  }
}

view KnownToBeEnough(station: Station, enough: CellFlow) {
  <h2>"Known to be enough"</h2>
  <p class="headline met-at-least">
    <PumpTags station={station} pumps={enough.pumps} hertz={full_speed}/>" is enough."
  </p>
  <p>{wording.at_least_story(enough)}</p>
  <p class="caution">{wording.at_least_caution(enough)}</p>
}

view NoPick(headline: Str, station: Station, most: CellFlow?) {
  <h2>"Most economical"</h2>
  <p class="headline fails">{headline}</p>
  if most is some(greatest) { <p>{wording.most_in_table(station, greatest)}</p> }
}

view Costs(choice: Choice, inflow: Int) {
  duty = choice.duty

  <ul class="costs">
    <li><b>{figures.flow(duty.flow)}</b>" m³/h"</li>
    <li><b>{wording.energy(duty)}</b>" kWh/m³"</li>
    <li><b>{duty.hours_a_day(inflow).to_fixed(1)}</b>" hours a day"</li>
    <li>
      <b>{wording.marked(duty.kwh_a_day(inflow).to_fixed(0), duty.is_estimate())}</b>" kWh a day"
    </li>
  </ul>
}

data Banner { headline: Str, tone: Literal }

table banner_for(coverage: Coverage) -> Banner {
  :covered   => Banner { headline: "Still covered", tone: "holds" }
  :uncertain => Banner { headline: "Not known to be covered", tone: "doubt" }
  :uncovered => Banner { headline: "Not covered", tone: "fails" }
}

view LossTest(station: Station, rows: List<Row>, level: Size, inflow: Int) {
  outcome = standby_for(station, rows, level, inflow) else return
  banner = banner_for(outcome.coverage)

  <div class="loss-test">
    <h2>"If one pump is lost"</h2>
    <p class="headline {banner.tone}">
      <Icon
        name={if outcome.coverage is :covered { icons.shield_check } else { icons.shield_alert }}
      />
      {banner.headline}
    </p>
    <ul class="losses">
      for loss in outcome.losses key loss.pump {
        <li>
          <span class="muted">
            "Without " <PumpTag position={loss.pump} name={station.slots[loss.pump].name}/>": "
          </span>
          <span class.fails={loss.verdict is :short(_)}>
            {wording.fallback(station, loss.verdict, inflow)}
          </span>
        </li>
      }
    </ul>
  </div>
}
