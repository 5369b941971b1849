// The worksheet that's open, and what follows from it.
import ./rules/duty_table { Row, duty_table }
import ./sheet/example { example }
import ./sheet/interpret { interpret }

pub live sheet = example()
pub live interpreted = interpret(@sheet)
pub live rows: List<Row> = if @interpreted is :ready(station) { duty_table(station) } else { [] }
