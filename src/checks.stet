// The checks that a new connection has to pass before any module is switched onto it.

// The range of battery voltages that a module can drive.
const min_volts = 200
const max_volts = 1_000

const min_ohms_per_volt = 100

pub type Volts = Int where 1 <= it <= 10_000

// What the checks will find.
pub data Wiring { volts: Volts, insulation_kohm: Size }

// A connection spends one step in each stage, until it has passed or failed.
pub type Stage = locking | handshake | insulation_test | passed | failed_voltage | failed_insulation

pub fn next_stage(stage: Stage, wiring: Wiring) -> Stage {
  match stage {
    :locking => :handshake
    :handshake => if has_usable_voltage(wiring) { :insulation_test } else { :failed_voltage }
    :insulation_test => if is_insulated(wiring) { :passed } else { :failed_insulation }
    :passed | :failed_voltage | :failed_insulation => stage
  }
}

fn has_usable_voltage(wiring: Wiring) -> Bool { min_volts <= wiring.volts <= max_volts }

fn is_insulated(wiring: Wiring) -> Bool {
  wiring.insulation_kohm >= (wiring.volts * min_ohms_per_volt).ceil_div(1_000)
}
