import ./word { Width }

// The upper limit only keeps counts of bits and of steps far from overflowing.
pub type Length = Int where 1 <= it <= 1_000_000_000

// The word width, and each operand's length in words. In a division, the dividend is first.
pub data Shape { width: Width, first: Length, second: Length }
