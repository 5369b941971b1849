import ./views/duty_grid { DutyGrid }
import ./views/inputs { Inputs, Unfinished }
import ./worksheet

view Page() {
  <div>
    <h1>"Pump Station Duty Table"</h1>
    <main>
      <Inputs/>
      <div class="results">
        match worksheet.interpreted {
          :ready(station) => <DutyGrid station={station} rows={worksheet.rows}/>
          :lacking(missing) => <Unfinished missing={missing}/>
        }
      </div>
    </main>
  </div>
}
