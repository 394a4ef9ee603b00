// A bus that's plugged in.
import ./battery { Battery }

pub type Name = Text where is_name(it)

fn is_name(text: Str) -> Bool {
  1 <= text.size <= 32 and text.bytes.all(c => c is 'a'..='z' | 'A'..='Z' | '0'..='9' | '-')
}

pub data Bus { name: Name, battery: Battery }
