// The settings of a small machine and its animator, for a test to take as a generated input.

import /twocolor { Color }

type Cells = Int where 1 <= it <= 3
type Speed = Int where 1 <= it <= 3
type Allowance = Int where 9 <= it <= 60
pub type Colors = List<Color> where 1 <= it.size <= 16

pub data Setup {
  columns: Cells,
  rows: Cells,
  speed: Speed,
  allowance: Allowance,
  colors: Colors,
  steadiness: u8,
}

// The blank is as short as it may be, so that time often runs out before the allowance does.
pub fn Setup.blank_lines(self) -> Int { 9.ceil_div(@speed) }
