// Short ways to build the values that several modules' tests need.
import ./fraction { Fraction }

pub fn number(text: Str) -> Fraction { Fraction.parse(text) else panic("that's a decimal") }
