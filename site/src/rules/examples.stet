// Three made-up experiments, each with a hidden process that can be measured in place of a lab.
import json { Json }
import random
import ./combination { Combination }
import ./plan { Plan, Setting }
import ./term { Term }

pub table Example | label: Str            | runs_done: Int | seed: Int | noise: F64 {
  inkjet          | "Inkjet droplets"     | 8              | 1         | 0.12
  helicopter      | "Paper helicopter"    | 16             | 4         | 0.05
  cookies         | "Cookies that spread" | 8              | 3         | 0.7
}

pub Example is Json

pub fn Example.plan(self) -> Plan {
  match self {
    :inkjet => Plan {
      title: @label,
      response: "Droplet speed",
      unit: "m/s",
      settings: settings([
        ("Pulse length", "4", "8", "µs"),
        ("Voltage", "22", "30", "V"),
        ("Ink temperature", "25", "40", "°C"),
        ("Nozzle size", "20", "30", "µm"),
      ]),
    }
    :helicopter => Plan {
      title: @label,
      response: "Flight time",
      unit: "s",
      settings: settings([
        ("Body length", "6", "10", "cm"),
        ("Body width", "2", "4", "cm"),
        ("Wing length", "7", "12", "cm"),
        ("Wing tips", "flat", "folded", ""),
        ("Paper", "60", "100", "g/m²"),
        ("Paper clip", "off", "on", ""),
      ]),
    }
    :cookies => Plan {
      title: @label,
      response: "Width",
      unit: "mm",
      goal: :lowest,
      budget: :eight,
      settings: settings([
        ("Butter", "cold", "melted", ""),
        ("Chilling", "0", "60", "min"),
        ("Oven", "170", "190", "°C"),
        ("Sugar", "white", "brown", ""),
        ("Flour", "250", "270", "g"),
        ("Tray", "steel", "lined", ""),
        ("Soda", "3", "5", "g"),
      ]),
    }
  }
}

fn settings(rows: [(Str, Str, Str, Str)]) -> List<Setting> {
  List.filled_by(rows.size, id => {
    (name, low, high, unit) = rows[id]
    Setting { id, name, low, high, unit }
  })
}

// The true coefficients, which are half the effects.
fn Example.truth(self) -> List<(Term, F64)> {
  match self {
    :inkjet => [
      (:average, 7.0), (:single(0), 0.7), (:single(1), 1.3), (:single(2), 0.17), (:pair(0, 1), 0.5),
    ]
    :helicopter => [
      (:average, 2.4), (:single(2), 0.36), (:single(4), -0.22), (:single(5), -0.1),
      (:pair(2, 4), 0.16),
    ]
    :cookies => [(:average, 84.0), (:single(0), 7.0), (:single(1), -5.5), (:pair(0, 1), -4.0)]
  }
}

// A run always gets the same noise, so Undo and a second try give the same measurement.
pub fn Example.measure(self, combination: Combination, run_number: Int) -> Text {
  var rng = random.stream(@seed, run_number)
  signal = @truth().sum(((term, size)) => size * F64(term.sign_in(combination)))
  (signal + @noise * rng.normal()).to_fixed(if self is :cookies { 1 } else { 2 })
}
