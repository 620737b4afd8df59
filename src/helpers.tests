import big
import ./number { Number }

pub fn n(digits: Str) -> Number { Number.parse(digits) else panic("not a number: {digits}") }

// The library's big integers are the reference that the written methods are compared with.
pub fn reference(value: Number) -> big.Nat {
  big.Nat.parse_decimal("{value}") else panic("not a number: {value}")
}
