// The priority of a cell that's waiting to be written.

must only panic explicitly

const max_severity = 16
const max_urgency = 256 * max_severity

// How much a cell's priority gains for each frame in which it's wrong.
pub type Urgency = Int where 1 <= it <= max_urgency

// The difference is the sum of the distances between the pixels that the cell shows and those that
// it should. Its severity goes from 1, for a few faint pixels, to 16, for black in place of white.
pub fn urgency(importance: u8, difference: u16) -> Urgency {
  severity = 1 + Int(difference).isqrt() / 16
  (Int(importance) + 1) * severity
}

// A head start of this many frames is more than any urgency can make up for.
pub const decisive_head_start = 2048

// This is far beyond the longest wait, which is the decisive head start and a frame for each cell.
type Frames = Int where 0 <= it <= 1 << 31

pub type Wait { pub readonly frames: Frames, total_urgency: Size }
  where total_urgency <= frames * max_urgency

pub fn Wait.new() -> Wait { Wait { frames: 0, total_urgency: 0 } }

// The wait as it will be a frame later.
pub fn Wait.longer(self, urgency: Urgency) -> Wait {
  claim result.frames == @frames + 1 and result.priority() > @priority()
  claim result.priority() == @next_priority(urgency)

  frames = Frames.of(@frames + 1) else panic("every cell is served long before this")
  Wait { frames, total_urgency: @total_urgency + urgency }
}

// Urgency decides among cells that changed lately. The square outgrows any urgency in the end, so
// important cells can't keep the others waiting forever.
pub fn Wait.priority(self) -> Int { @total_urgency + @frames * @frames }

// The priority with which a cell competes in the next frame.
pub spec fn Wait.next_priority(self, urgency: Urgency) -> Int {
  @total_urgency + urgency + (@frames + 1) * (@frames + 1)
}

// A cell that has waited 2,048 frames longer than another goes first, however urgent the other is.
pub proof fn long_wait_wins(a: Wait, b: Wait) {
  require a.frames >= b.frames + decisive_head_start

  claim a.priority() > b.priority()
  claim every urgency: Urgency {
    if a.frames > b.frames + decisive_head_start { a.priority() > b.next_priority(urgency) }
  }
}
