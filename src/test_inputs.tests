// The types that several modules' tests draw their inputs from.

// A bucket size, a width or a number of queries at once that's small enough to be reached often.
pub type Few = Int where 1 <= it <= 4
