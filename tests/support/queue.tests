// The model of the queue: a slow and obvious way to decide which cells a frame serves.

import /cell { Cell }
import /twocolor { Color }
import ./model { Dot }
import ./screen { Screen }
import ./setup { Setup }

// A cell's place in the queue for video memory.
pub data Place {
  wanted: List<Int> = List.filled(64, 0),
  wanted_importance: Int = 0,
  shown_importance: Int = 0,
  urgency: Int = 0,

  // The cell's urgency in each frame that it has waited.
  history: List<Int> = [],
}

pub fn Place.priority(self) -> Int { @history.sum() + @history.size * @history.size }

// The wanted looks are those that were fitted to these dots.
pub fn Place.want(edit self, wanted: [Int], dots: [Dot], colors: [Color], current: Cell) {
  @wanted = wanted
  @wanted_importance = dots.map(dot => dot.importance).max() else panic("a cell has pixels")
  var difference = 0
  for at, index in model.looks(current) {
    difference += model.distance(colors[index], colors[wanted[at]])
  }

  @urgency = (1 + max(@shown_importance, @wanted_importance)) * (1 + difference.isqrt() / 16)
}

pub fn Place.serve(edit self) {
  @shown_importance = @wanted_importance
  @history.clear()
}

// Goes through the panel's cells by priority, and then the others, and serves each that there's
// still room for. Returns how many bytes that takes. No wait here is long enough to pass the panel.
pub fn serve_in_order(edit places: [Place], screen: Screen, panel: [Int]) -> Int {
  columns = screen.setup.columns
  for edit place in places { place.history.push(place.urgency) }
  var byte_rows = List<Int>()
  queue = List
    .filled_by(places.size, at => at)
    .sorted_by(at => (not panel.has(at), -places[at].priority()))
  for index in queue {
    cost = model.cost(screen.cell(index % columns, index / columns), places[index].wanted)
    with_cell = byte_rows + List.filled(cost, index / columns)
    if screen.setup.has_room_for(with_cell) {
      byte_rows = with_cell
      places[index].serve()
    }
  }

  byte_rows.size
}

// Plays a frame a tick at a time, and sees whether bytes in these rows all get behind the beam.
fn Setup.has_room_for(self, byte_rows: [Int]) -> Bool {
  var left = copy byte_rows
  for tick in 0..(@rows * 8 + @blank_lines()) * @speed {
    if left.find_where(row => tick / @speed / 8 > row) is some(at) { left.remove(at) }
  }

  left.is_empty() and byte_rows.size <= @allowance
}
