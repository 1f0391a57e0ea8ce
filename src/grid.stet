// The floor of a car as seen from above, in cells. Columns count from the left end, and rows from
// the top wall.

pub const car_depth = 4
pub const door_width = 2

// A longer car wouldn't fit on an 80-column screen.
pub type CarLength = Int where 2 <= it <= 14

// A line between cells. It may be two cells outside the longest car, where a rider waits to board.
pub type Edge = Int where -2 <= it <= 16

pub data Rect { left: Edge, top: Edge, right: Edge, bottom: Edge }
  where left < right and top < bottom

pub fn floor_of(length: CarLength) -> Rect {
  Rect { left: 0, top: 0, right: length, bottom: car_depth }
}

pub fn Rect.width(self) -> Int { @right - @left }

pub fn Rect.depth(self) -> Int { @bottom - @top }

// One of the two long walls.
pub type Side = top | bottom

pub data Door { side: Side, left: Edge }
