// The numbers that the trainee enters. Lengths are in millimeters, and times in picoseconds.
import json { Json }
import ./point { Distance }

pub type Thousandths = Decimal(3)

type Clearance = Thousandths where 0.1 <= it <= 1
type FoldGap = Thousandths where 0.1 <= it <= 2
type FoldHeight = Thousandths where 0.2 <= it <= 5
type TraceWidth = Thousandths where 0.1 <= it <= 0.6
type Tolerance = Thousandths where 0.1 <= it <= 50
type Delay = Thousandths where 3.3 <= it <= 12

pub data Limits {
  // From the edge of any copper to the edge of anything else.
  clearance: Clearance = 0.3,
  // From the edge of one leg of a meander to the edge of the next.
  fold_gap: FoldGap = 0.35,
  fold_height: FoldHeight = 1.6,
  trace_width: TraceWidth = 0.25,
  // How long before the last signal the others may arrive.
  tolerance: Tolerance = 2,
  // How long a signal takes to go a millimeter. This is typical of an outer layer on FR-4.
  delay: Delay = 6,
}

Limits is Json

pub table Setting | label: Str     | unit: Str | least: F64 | most: F64 | step: F64 {
  clearance       | "Clearance"    | "mm"      | 0.1        | 1.0       | 0.01
  fold_gap        | "Fold spacing" | "mm"      | 0.1        | 2.0       | 0.01
  fold_height     | "Highest fold" | "mm"      | 0.2        | 5.0       | 0.05
  trace_width     | "Trace width"  | "mm"      | 0.1        | 0.6       | 0.01
  tolerance       | "Tolerance"    | "ps"      | 0.1        | 50.0      | 0.1
  delay           | "Signal delay" | "ps/mm"   | 3.3        | 12.0      | 0.1
}

pub fn Limits.get(self, setting: Setting) -> F64 {
  thousandths = match setting {
    :clearance => @clearance.units
    :fold_gap => @fold_gap.units
    :fold_height => @fold_height.units
    :trace_width => @trace_width.units
    :tolerance => @tolerance.units
    :delay => @delay.units
  }

  F64(thousandths) / 1000.0
}

// A limit is kept to three decimals. It's rounded the strict way, so what was typed is still met.
table rounding(setting: Setting) -> Round {
  :clearance or :fold_gap    => :up
  :fold_height or :tolerance => :down
  :trace_width or :delay     => :half_up
}

// Returns none if the number is outside the setting's range.
pub fn Limits.changed(self, setting: Setting, to: F64) -> Limits? {
  number = try Thousandths.from_float(to, rounding(setting))
  match setting {
    :clearance => Limits { ..self, clearance: try Clearance.of(number) }
    :fold_gap => Limits { ..self, fold_gap: try FoldGap.of(number) }
    :fold_height => Limits { ..self, fold_height: try FoldHeight.of(number) }
    :trace_width => Limits { ..self, trace_width: try TraceWidth.of(number) }
    :tolerance => Limits { ..self, tolerance: try Tolerance.of(number) }
    :delay => Limits { ..self, delay: try Delay.of(number) }
  }
}

const nanometers_per_micron = 1000

// Rounding moves a leg by a nanometer or two, so legs stay this much beyond the clearance.
const rounding_margin = 20

pub fn Limits.clearance_nm(self) -> Distance { @clearance.units * nanometers_per_micron }

pub fn Limits.fold_gap_nm(self) -> Distance { @fold_gap.units * nanometers_per_micron }

pub fn Limits.fold_height_nm(self) -> Distance { @fold_height.units * nanometers_per_micron }

pub fn Limits.trace_radius_nm(self) -> Distance { @trace_width.units * nanometers_per_micron / 2 }

// The claims about the layout call those four, so this ties them to the millimeters entered.
pub proof fn are_as_entered(limits: Limits) {
  claim limits.clearance_nm() * 1000 == limits.clearance.units * 1_000_000
  claim limits.fold_gap_nm() * 1000 == limits.fold_gap.units * 1_000_000
  claim limits.fold_height_nm() * 1000 == limits.fold_height.units * 1_000_000
  claim 2 * limits.trace_radius_nm() * 1000 == limits.trace_width.units * 1_000_000
}

// The least space between one leg of a meander and the next.
pub fn Limits.leg_gap_nm(self) -> Distance {
  claim result >= @clearance_nm() and result >= @fold_gap_nm() - 20

  max(@fold_gap_nm() - rounding_margin, @clearance_nm())
}

// The radius of a fold's arcs. Its legs' center lines are twice that apart.
pub fn Limits.fold_radius_nm(self) -> Distance {
  spec between_legs = 2 * (result - @trace_radius_nm())
  claim between_legs >= @fold_gap_nm() and between_legs >= @clearance_nm()

  @trace_radius_nm() + max(@fold_gap_nm(), @clearance_nm() + rounding_margin) / 2
}

expect Limits {}.clearance_nm() == 300_000 and Limits {}.trace_radius_nm() == 125_000
expect Limits {}.fold_radius_nm() == 300_000 and Limits {}.fold_height_nm() == 1_600_000
expect Limits { clearance: 0.75 }.fold_radius_nm() == 500_010

test "a setting takes the range that it states, and changes nothing else" (setting: Setting) {
  before = Limits {}
  for number in [setting.least, setting.most] {
    after = before.changed(setting, to: number) else panic("that's in range")
    for other in Setting.all {
      expect after.get(other) == (if other == setting { number } else { before.get(other) })
    }
  }

  for number in [setting.least - 0.001, setting.most + 0.001, F64.nan(), 1e300] {
    expect before.changed(setting, to: number) is none
  }
}

type TenThousandths = Int where 0 <= it <= 5000

test "a limit is never kept looser than it's typed, and three decimals are kept exactly" (
  setting: Setting,
  above_least: TenThousandths,
) {
  typed = ((setting.least * 10_000.0).round() + F64(above_least)) / 10_000.0
  kept = (Limits {}.changed(setting, to: typed) else panic("that's in range")).get(setting)
  expect if above_least % 10 == 0 { kept == typed } else { kept.is_near(typed, 0.00091) }
  if setting is :clearance | :fold_gap { expect kept >= typed }
  if setting is :fold_height | :tolerance { expect kept <= typed }
}
