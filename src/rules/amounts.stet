// Counts of pieces and sums of money, with the largest that the service takes.

pub const max_pieces = 1_000_000

pub type Count = Int where 0 <= it <= max_pieces
pub type Pieces = Int where 1 <= it <= max_pieces

pub type Rupees = Decimal(2)

// The pay for one accepted piece.
pub type Rate = Rupees where 0 <= it <= 1_000_000

// Cash that changes hands.
pub type Amount = Rupees where 0 < it <= 9_999_999_999_999.99

// A running total. With 15 digits, a client that reads JSON numbers as floats still gets it
// exactly.
pub type Total = Rupees where 0 <= it <= 9_999_999_999_999.99
