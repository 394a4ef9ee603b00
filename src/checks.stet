// The checks that a new connection has to pass before any module is switched onto it.

// The range of battery voltages that a module can drive.
const min_volts = 200
const max_volts = 1_000

const min_ohms_per_volt = 100

pub type Volts = Int where 1 <= it <= 10_000

// What the checks will find.
pub data Wiring { volts: Volts, insulation_kohm: Size }

// A connection spends one step in each stage, until it has passed or failed.
pub type Stage = locking | handshake | insulation_test | passed | failed_voltage | failed_insulation

// These have their own numbers, from README.md, so that a slip in the code's is noticed.
spec fn is_in_range(wiring: Wiring) -> Bool { 200 <= wiring.volts <= 1_000 }
spec fn is_leaky(wiring: Wiring) -> Bool { wiring.insulation_kohm * 1_000 < wiring.volts * 100 }

pub spec fn is_sound(wiring: Wiring) -> Bool { is_in_range(wiring) and not is_leaky(wiring) }

// Whether a connection with this wiring has any business being at this stage.
pub spec fn is_deserved(stage: Stage, wiring: Wiring) -> Bool {
  match stage {
    :locking | :handshake => true
    :insulation_test => is_in_range(wiring)
    :passed => is_sound(wiring)
    :failed_voltage => not is_in_range(wiring)
    :failed_insulation => is_in_range(wiring) and is_leaky(wiring)
  }
}

// A sound connection passes after three steps and no sooner.
pub proof fn sound_wiring_passes(wiring: Wiring) {
  require is_sound(wiring)
  claim next_stage(:locking, wiring) is :handshake
  claim next_stage(:handshake, wiring) is :insulation_test
  claim next_stage(:insulation_test, wiring) is :passed
}

pub fn next_stage(stage: Stage, wiring: Wiring) -> Stage {
  // No connection is stuck in its checks, and no verdict is taken back.
  claim match stage {
    :locking => result is :handshake
    :handshake => result is :insulation_test | :failed_voltage
    :insulation_test => result is :passed | :failed_insulation
    :passed | :failed_voltage | :failed_insulation => result == stage
  }

  match stage {
    :locking => :handshake
    :handshake => if has_usable_voltage(wiring) { :insulation_test } else { :failed_voltage }
    :insulation_test => if is_insulated(wiring) { :passed } else { :failed_insulation }
    :passed | :failed_voltage | :failed_insulation => stage
  }
}

fn has_usable_voltage(wiring: Wiring) -> Bool { min_volts <= wiring.volts <= max_volts }

fn is_insulated(wiring: Wiring) -> Bool {
  wiring.insulation_kohm >= (wiring.volts * min_ohms_per_volt).ceil_div(1_000)
}
