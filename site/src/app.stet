import ./rules/station { Station }
import ./selection
import ./views/advice_panel { AdvicePanel }
import ./views/detail_panel { DetailPanel }
import ./views/duty_grid { DutyGrid }
import ./views/inputs { Inputs, Unfinished }
import ./worksheet

view Page() {
  <div>
    <h1>"Pump Station Duty Table"</h1>
    <main>
      <Inputs/>
      <div class="results">
        match worksheet.interpreted {
          :ready(station) => <Results station={station}/>
          :lacking(missing) => <Unfinished missing={missing}/>
        }
      </div>
    </main>
  </div>
}

view Results(station: Station) {
  <AdvicePanel station={station} rows={worksheet.rows}/>
  <div class="workings">
    <DutyGrid station={station} rows={worksheet.rows} inflow={worksheet.inflow}/>
    if selection.row is some(row) {
      <DetailPanel
        station={station}
        rows={worksheet.rows}
        row={row}
        level={selection.level}
        inflow={worksheet.inflow}
      />
    }
  </div>
}
