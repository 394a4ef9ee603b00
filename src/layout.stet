// How a depot is built, and how its cables and modules are named.
import ./battery { Kw, RatingKw }

pub type CabinetCount = Int where 1 <= it <= 26  // There's one for each letter.
pub type CableCount = Int where 1 <= it <= 12
pub type ModuleCount = Int where 1 <= it <= 12

// All of a depot's cabinets are alike.
pub data Layout {
  cabinets: CabinetCount,
  cables: CableCount,
  modules: ModuleCount,
  module_kw: RatingKw,
  site_kw: Kw,  // The grid connection's limit, which no allowance can exceed.
}

// Returns what a cabinet can give with all of its modules.
pub fn Layout.cabinet_kw(self) -> Kw { @modules * @module_kw }

pub fn Layout.can_carry(self, kw: Kw) -> Bool { kw <= @site_kw }

pub fn cabinet_letter(cabinet: Size) -> Char { Char(u8('A' + cabinet)) }

// A cable's position in its cabinet, from 0.
pub type Cable = Size

// One cable of one cabinet. Callers write the second cable of the first cabinet as A2.
pub data Place { cabinet: Size, cable: Cable }

pub fn Place.label(self) -> Text { "{cabinet_letter(@cabinet)}{@cable + 1}" }

// The place may not exist in a given depot.
pub fn parse_place(word: Str) -> Place? {
  letter = try word.get(0)
  if letter is not 'A'..='Z' { return none }
  number = try word.bytes[1..].parse_digits(10)
  Place { cabinet: letter - 'A', cable: try Size.of(number - 1) }
}

// One module of one cabinet, by their positions from 0. It may not exist in a given depot.
pub data ModuleId { cabinet: Size, index: Int }

// The second module of the first cabinet is A.m2.
pub fn ModuleId.label(self) -> Text { "{cabinet_letter(@cabinet)}.m{@index + 1}" }

pub fn parse_module(word: Str) -> ModuleId? {
  letter = try word.get(0)
  if letter is not 'A'..='Z' { return none }
  number = try (try word.bytes[1..].strip_prefix(".m")).parse_digits(10)
  if number == 0 { return none }
  ModuleId { cabinet: letter - 'A', index: number - 1 }
}

expect parse_place("C12") == Place { cabinet: 2, cable: 11 }
expect parse_place(each("", "A", "A0", "a1", "1A", "A-1", "é1")) is none
expect Place { cabinet: 25, cable: 0 }.label() == "Z1"
expect ModuleId { cabinet: 2, index: 11 }.label() == "C.m12"
expect parse_module(each("C.m12", "C.m012")) == ModuleId { cabinet: 2, index: 11 }
expect parse_module(each("", "A", "A2", "A.m", "A.m0", "a.m2", "A.M2", "AA.m2", "é.m2")) is none
expect parse_module(each("A.2", "Am2", ".m2", "A.m-1", "A.m+1", "A.m2x", "A.m1.m2")) is none
