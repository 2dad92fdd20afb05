// The priority of a cell that's waiting to be written.

must only panic explicitly

const max_severity = 16
const max_urgency = 256 * max_severity

// How much a cell's priority gains for each frame in which it's wrong.
pub type Urgency = Int where 1 <= it <= max_urgency

// The difference is the sum of the distances between the pixels that the cell shows and those that
// it should. Its severity goes from 1, for a few faint pixels, to 16, for black in place of white.
pub fn urgency(importance: u8, difference: u16) -> Urgency {
  severity = 1 + Int(difference).isqrt() / 16
  (Int(importance) + 1) * severity
}

pub type Wait { pub readonly frames: Size, total_urgency: Size }

pub fn Wait.new() -> Wait { Wait { frames: 0, total_urgency: 0 } }

pub fn Wait.add_frame(edit self, urgency: Urgency) {
  @frames += 1
  @total_urgency += urgency
}

// Urgency decides among cells that changed lately. The square outgrows any urgency in the end, so
// important cells can't keep the others waiting forever.
pub fn Wait.priority(self) -> Int { @total_urgency + @frames * @frames }
