// A made-up station for the first visit. It has two main pumps, of which one is worn, and a small
// one for dry weather.
import ./sheet { Sheet, TypedLevel, TypedPipe, TypedPump, TypedReading }

pub fn example() -> Sheet {
  Sheet {
    name: "Gemaal De Kievit (example)",
    pumps: [
      pump("P1", "250", [
        ("0", "24.0", "17.5"), ("150", "22.0", "20.6"), ("300", "19.0", "23.6"),
        ("450", "15.0", "26.0"), ("550", "11.5", "27.2"),
      ]),
      pump("P2", "250", [
        ("0", "23.0", "17.8"), ("150", "20.8", "21.0"), ("300", "17.8", "24.2"),
        ("450", "13.7", "26.8"),
      ]),
      pump("P3", "200", [
        ("0", "18.4", "8.2"), ("100", "16.8", "10.0"), ("200", "14.4", "11.8"),
        ("300", "11.0", "13.0"), ("380", "7.6", "13.6"),
      ]),
    ],
    main: [
      pipe("Station header", "12", "350", "2.5"),
      pipe("Polder main", "2400", "400", "6"),
      pipe("Dike crossing", "180", "355", "2"),
    ],
    levels: [
      TypedLevel { name: "Stop", height: "-4.20" },
      TypedLevel { name: "Start", height: "-3.40" },
      TypedLevel { name: "High", height: "-2.40" },
      TypedLevel { name: "Overflow", height: "-1.20" },
    ],
    discharge: "3.80",
    inflow: "400",
  }
}

fn pump(name: Str, branch_diameter: Str, readings: [(Str, Str, Str)]) -> TypedPump {
  TypedPump {
    name,
    readings: readings.map(((flow, head, power)) => TypedReading { flow, head, power }),
    branch: [pipe("Riser", "8", branch_diameter, "1.8")],
  }
}

fn pipe(name: Str, length: Str, diameter: Str, fittings: Str) -> TypedPipe {
  TypedPipe { name, length, diameter, friction: "0.020", fittings }
}
