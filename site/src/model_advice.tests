// The advice for generated worksheets, against a plain sort of all that their tables offer.
import ./model { Model, draw_model, draw_model_with_drives, head_slack }
import ./rules/advice {
  Choice, Verdict, advise, advise_without, baseline, cheapest_clean, estimated_rival,
}
import ./rules/duty_table { Row, duty_table }
import ./rules/station { Station }

// A setting that qualifies. They sort from the best to the worst.
data Offer {
  energy: Int,
  pump_count: Int,
  slowed_by: Int,
  row: Size,
  settles: Bool,
  is_estimate: Bool,
}

Offer is Ordered

fn offers_in(station: Station, rows: [Row], level: Size, inflow: Int) -> List<Offer> {
  var offers = List<Offer>()
  for at, row in rows {
    for slowed_by, cells in [row.cells] + row.slowed {
      :running(duty) = cells[level] else continue
      settles = duty.speeds(station).any(speed => speed.cm_a_second < 70)
      if duty.flow < inflow or (settles and slowed_by > 0) { continue }
      (pump_count, is_estimate) = (duty.shares.size, duty.is_estimate())
      offers.push(Offer {
        energy: duty.energy,
        pump_count,
        slowed_by,
        row: at,
        settles,
        is_estimate,
      })
    }
  }

  offers.sorted()
}

fn expect_same(rows: [Row], choice: Choice?, offer: Offer?) {
  expect choice.map(it => (it.pumps, Int(it.hertz), it.duty.energy))
    == offer.map(it => (rows[it.row].pumps, 50 - it.slowed_by, it.energy))
}

fn check_at_least(model: Model, verdict: Verdict, rows: [Row], level: Size, inflow: Int) {
  var enough = List<(Int, Int, Size)>()
  for at, row in rows {
    if row.at_least(level) is some(flow) and flow >= inflow {
      enough.push((row.pumps.positions().size, -flow, at))
    }
  }

  (_, negated, first) = enough.min() else {
    expect verdict is :short(_) | :unknown(_)
    return
  }

  expect verdict is :met_at_least(named)
    and named.pumps == rows[first].pumps
    and named.flow == -negated

  // None of those pumps is known to be shut out.
  pumps = rows[first].pumps.positions().map(at => model.pumps[at])
  head = model.shared_head(pumps, model.levels[level])
  expect pumps.all(pump => head < pump.highest() + head_slack)
}

// The rows go from the fewest pumps to the most, so of two that tie, the first wins.
test "the rival is the cheapest estimate that's enough, if the pick was measured" (seed: u32) {
  station = draw_model(seed).station()
  rows = duty_table(station)
  for level in 0..station.levels.size {
    for inflow in [1000, 100_000, 200_000, 400_000] {
      var enough = List<(Int, Size, Bool)>()
      for at, row in rows {
        :running(duty) = row.cells[level] else continue
        if duty.flow >= inflow { enough.push((duty.energy, at, duty.is_estimate())) }
      }

      enough.sort()
      first_estimate = enough.find_where(it => it.2) else 0
      rival = estimated_rival(rows, level, inflow)
      if first_estimate == 0 {
        expect rival is none
      } else {
        expect rival?.pumps == rows[enough[first_estimate].1].pumps
      }
    }
  }
}

test "each part of the advice is the first of its kind among all the settings" (seed: u32) {
  station = draw_model_with_drives(seed).station()
  rows = duty_table(station)
  for level in 0..station.levels.size {
    for inflow in [1000, 100_000, 200_000, 400_000] {
      offers = offers_in(station, rows, level, inflow)
      (is_measured, is_slowed) =
        (offers.first()?.is_estimate == false, (offers.first()?.slowed_by else 0) > 0)
      expect_same(rows, advise(rows, level, inflow).pick(), offers.first())
      expect_same(
        rows,
        cheapest_clean(rows, level, inflow),
        offers.first_where(it => not it.settles),
      )
      rival = offers.first_where(it => is_measured and it.is_estimate)
      expect_same(rows, estimated_rival(rows, level, inflow), rival)
      unslowed = offers.first_where(it => is_slowed and it.slowed_by == 0)
      expect_same(rows, baseline(rows, level, inflow), unslowed)
      for lost in station.available().positions() {
        fallback = offers.first_where(it => not rows[it.row].pumps.has(lost))
        expect_same(rows, advise_without(lost, rows, level, inflow).pick(), fallback)
      }
    }
  }
}

test "where no setting qualifies, the fewest pumps known to be enough are named" (seed: u32) {
  model = draw_model_with_drives(seed).partly_tested(seed)
  station = model.station()
  rows = duty_table(station)
  for level in 0..model.levels.size {
    for inflow in rows.filter_map(row => row.at_least(level)).flat_map(flow => [flow, flow + 1]) {
      offers = offers_in(station, rows, level, inflow)
      if offers.is_empty() {
        check_at_least(model, advise(rows, level, inflow), rows, level, inflow)
      }

      for lost in station.available().positions() {
        if offers.any(it => not rows[it.row].pumps.has(lost)) { continue }
        left = rows.filter(row => not row.pumps.has(lost))
        check_at_least(model, advise_without(lost, rows, level, inflow), left, level, inflow)
      }
    }
  }
}
