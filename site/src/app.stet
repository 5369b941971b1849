import ./views/duty_grid { DutyGrid }
import ./worksheet

view Page() {
  <main>
    <h1>"Pump Station Duty Table"</h1>
    if worksheet.interpreted is :ready(station) {
      <DutyGrid station={station} rows={worksheet.rows}/>
    }
  </main>
}
