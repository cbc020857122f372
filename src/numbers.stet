// The ranges that counts and shares have throughout the program.

pub type Positive = Int where it >= 1
pub type Percent = Int where 0 <= it <= 100
