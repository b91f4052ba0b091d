// A run of answers. Each answer that a question allows is coded as a number.

// The numbers from low to high, including both. It's empty if low is greater.
pub data Span { low: Int, high: Int }
