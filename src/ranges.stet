// The kinds of number that options and settings take.

pub type Positive = Int where it >= 1
pub type Percent = Int where 0 <= it <= 100
