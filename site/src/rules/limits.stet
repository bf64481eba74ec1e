// The numbers that the trainee enters. Lengths are in millimeters, and times in picoseconds.
import json { Json }
import ./point { Distance }

pub type Hundredths = Decimal(2)

pub type Clearance = Hundredths where 0.1 <= it <= 1, "Enter a clearance from 0.1 to 1 mm."
pub type FoldGap = Hundredths where 0.1 <= it <= 2, "Enter a gap from 0.1 to 2 mm."
pub type FoldHeight = Hundredths where 0.2 <= it <= 5, "Enter a height from 0.2 to 5 mm."
pub type TraceWidth = Hundredths where 0.1 <= it <= 0.6, "Enter a width from 0.1 to 0.6 mm."
pub type Tolerance = Hundredths where 0.1 <= it <= 50, "Enter a tolerance from 0.1 to 50 ps."
pub type Delay = Hundredths where 3.3 <= it <= 12, "Enter a delay from 3.3 to 12 ps per mm."

pub data Limits {
  // From the edge of any copper to the edge of anything else.
  clearance: Clearance = 0.3,
  // From the edge of one leg of a meander to the edge of the next.
  fold_gap: FoldGap = 0.35,
  fold_height: FoldHeight = 1.6,
  trace_width: TraceWidth = 0.25,
  // How long before the last signal the others may arrive.
  tolerance: Tolerance = 2,
  // How long a signal takes to go a millimeter. This is typical of an outer layer on FR-4.
  delay: Delay = 6,
}

Limits is Json

const nanometers_per_hundredth = 10_000

// Rounding moves a leg by a nanometer or two, so legs stay this much beyond the clearance.
const rounding_margin = 20

pub fn Limits.clearance_nm(self) -> Distance { @clearance.units * nanometers_per_hundredth }

pub fn Limits.fold_gap_nm(self) -> Distance { @fold_gap.units * nanometers_per_hundredth }

pub fn Limits.fold_height_nm(self) -> Distance { @fold_height.units * nanometers_per_hundredth }

pub fn Limits.trace_radius_nm(self) -> Distance {
  @trace_width.units * nanometers_per_hundredth / 2
}

// The radius of a fold's arcs. Its legs' center lines are twice that apart.
pub fn Limits.fold_radius_nm(self) -> Distance {
  spec between_legs = 2 * (result - @trace_radius_nm())
  claim between_legs >= @fold_gap_nm() and between_legs >= @clearance_nm()

  @trace_radius_nm() + max(@fold_gap_nm(), @clearance_nm() + rounding_margin) / 2
}

expect Limits {}.clearance_nm() == 300_000 and Limits {}.trace_radius_nm() == 125_000
expect Limits {}.fold_radius_nm() == 300_000 and Limits {}.fold_height_nm() == 1_600_000
expect Limits { clearance: 0.75 }.fold_radius_nm() == 500_010
