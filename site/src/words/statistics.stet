// The five figures that sum up a finished flight, both in the log and once it's opened.
import ../island/impression { Impression }
import ./phrases { length }

pub table Statistic | label: Str {
  players           | "Players"
  sharpness         | "Memory"
  wishing           | "Wishing"
  gap               | "Average gap"
  gain              | "Strikers to goal"
}

pub fn Statistic.text(self, flight: Impression) -> Text {
  match self {
    :players => "{flight.gaps.size}"
    :sharpness => "{flight.mind.sharpness}%"
    :wishing => "{flight.mind.wishing}%"
    :gap => length(flight.average_gap)
    :gain => gain_text(flight.strikers_gain)
  }
}

fn gain_text(metres: F64) -> Text {
  if metres == 0.0 { return "no nearer" }
  if metres > 0.0 { "{length(metres)} nearer" } else { "{length(-metres)} further" }
}

expect [2.0, 0.0, -0.5].map(it => gain_text(it)) == ["2.0 m nearer", "no nearer", "50 cm further"]
