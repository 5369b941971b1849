import ./views/advice_panel { AdvicePanel }
import ./views/duty_grid { DutyGrid }
import ./views/inputs { Inputs, Unfinished }
import ./worksheet

view Page() {
  <div>
    <h1>"Pump Station Duty Table"</h1>
    <main>
      <Inputs/>
      <div class="results">
        match worksheet.interpreted {
          :ready(station) => {
            <AdvicePanel station={station} rows={worksheet.rows}/>
            <DutyGrid station={station} rows={worksheet.rows} inflow={worksheet.inflow}/>
          }
          :lacking(missing) => <Unfinished missing={missing}/>
        }
      </div>
    </main>
  </div>
}
