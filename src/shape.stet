import ./events { Algorithm, Event, Operation }
import ./word { Width }

// The upper limit only keeps counts of bits and of steps far from overflowing.
pub type Length = Int where 1 <= it <= 1_000_000_000

// What to find cases for. The lengths are in words, and the dividend or multiplicand is first.
pub data Shape {
  operation: Operation,
  algorithm: Algorithm = :knuth,
  width: Width,
  first: Length,
  second: Length,
} where if operation is :divide { first >= second } else { algorithm is :knuth }

pub fn Shape.events(self) -> List<Event> { @operation.events(@algorithm) }
