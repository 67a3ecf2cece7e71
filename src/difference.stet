// What a fit is given, whichever method it uses.

// A measurement of the position of the node `to`, less that of `from`.
pub data Difference { from: Size, to: Size, amount: F64, weight: F64 } where from != to, weight > 0
