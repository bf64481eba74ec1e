// How figures are put to the trainee.
import ./rules/point { in_mm }

pub fn length(nanometers: Int) -> Text { "{in_mm(nanometers).to_fixed(2)} mm" }

pub fn time(picoseconds: F64) -> Text { "{picoseconds.to_fixed(1)} ps" }
