// A bus that's plugged in.
import ./battery { Battery }
import ./checks { Stage, Wiring }

pub type Name = Text where is_name(it)

fn is_name(text: Str) -> Bool {
  1 <= text.size <= 32 and text.bytes.all(c => c is 'a'..='z' | 'A'..='Z' | '0'..='9' | '-')
}

pub type Bus {
  pub readonly name: Name,
  pub readonly battery: Battery,
  pub readonly wiring: Wiring,
  pub readonly stage: Stage = :locking,
}

pub fn Bus.new(take name: Name, battery: Battery, wiring: Wiring) -> Bus {
  Bus { name, battery, wiring }
}

pub fn Bus.step(edit self) { @stage = checks.next_stage(@stage, @wiring) }
