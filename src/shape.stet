import ./events { Operation }
import ./word { Width }

// The upper limit only keeps counts of bits and of steps far from overflowing.
pub type Length = Int where 1 <= it <= 1_000_000_000

// What to find cases for. The lengths are in words, and the dividend or multiplicand is first.
pub data Shape { operation: Operation, width: Width, first: Length, second: Length }
  where operation is :multiply or first >= second
