// The floor of a car as seen from above, in cells. Columns count from the left end, and rows from
// the top wall.

pub const car_depth = 4
pub const door_width = 2

// A longer car wouldn't fit on an 80-column screen.
pub const max_car_length = 14
pub type CarLength = Int where 2 <= it <= max_car_length

// A rider who waits to board may reach this many cells outside the car.
const margin = 2

// No edge is further from 0 than this, and so no `front` or `back` is either.
pub const max_edge = max_car_length + margin

// A line between cells.
pub type Edge = Int where -margin <= it <= max_edge

pub data Rect { left: Edge, top: Edge, right: Edge, bottom: Edge }
  where left < right and top < bottom

pub spec fn Rect.has_cell(self, column: Int, row: Int) -> Bool {
  @left <= column < @right and @top <= row < @bottom
}

pub fn floor_of(length: CarLength) -> Rect {
  claim every column: Int {
    every row: Int {
      result.has_cell(column, row) == (0 <= column < length and 0 <= row < 4)
    }
  }

  Rect { left: 0, top: 0, right: length, bottom: car_depth }
}

pub fn Rect.width(self) -> Int { @right - @left }

pub fn Rect.depth(self) -> Int { @bottom - @top }

// One of the two long walls.
pub type Side = top | bottom

pub data Door { side: Side, left: Edge }

// A door is a gap of two cells in its wall, and the walls are the rows just outside the floor.
pub spec fn Door.has_cell(self, column: Int, row: Int) -> Bool {
  row == wall_row(@side) and (column == @left or column == @left + 1)
}

pub spec fn wall_row(side: Side) -> Int {
  if side is :top { -1 } else { car_depth }
}

// Whether `place` is against the door's wall, and within the width of the door.
pub fn Door.admits(self, place: Rect) -> Bool {
  // The next step outward is all into the gap, so no floor is left for anyone to block.
  spec next_row = if @side is :top { place.top - 1 } else { place.bottom }
  claim result == every column in place.left..place.right { @has_cell(column, next_row) }

  is_at_wall = if @side is :top { place.top == 0 } else { place.bottom == car_depth }
  is_at_wall and @left <= place.left and place.right <= @left + door_width
}

pub fn Rect.contains(self, inner: Rect) -> Bool {
  claim result
    == (@has_cell(inner.left, inner.top) and @has_cell(inner.right - 1, inner.bottom - 1))

  @left <= inner.left and inner.right <= @right and @top <= inner.top and inner.bottom <= @bottom
}

pub fn Rect.overlaps(self, other: Rect) -> Bool {
  // To overlap is to share a cell.
  claim result
    == (max(@left, other.left) < min(@right, other.right)
      and max(@top, other.top) < min(@bottom, other.bottom))

  @left < other.right and other.left < @right and @top < other.bottom and other.top < @bottom
}

pub type Direction = left | right | up | down

pub fn Direction.is_lengthwise(self) -> Bool { self is :left | :right }

// How far the leading edge has gone in that direction. With `back`, this lets one rule serve all
// four directions.
pub fn Rect.front(self, direction: Direction) -> Int {
  match direction {
    :left => -@left
    :right => @right
    :up => -@top
    :down => @bottom
  }
}

// How far the trailing edge has gone in that direction.
pub fn Rect.back(self, direction: Direction) -> Int {
  match direction {
    :left => -@right
    :right => @left
    :up => -@bottom
    :down => @top
  }
}

// Whether one step in that direction would run into `ahead`.
pub fn Rect.leans_on(self, ahead: Rect, direction: Direction) -> Bool {
  claim result == (not @overlaps(ahead) and would_hit(self, ahead, direction))

  is_in_line = if direction.is_lengthwise() {
    @top < ahead.bottom and ahead.top < @bottom
  } else {
    @left < ahead.right and ahead.left < @right
  }

  is_in_line and @front(direction) == ahead.back(direction)
}

spec fn would_hit(moving: Rect, other: Rect, direction: Direction) -> Bool {
  (across, down) = match direction {
    :left => (-1, 0)
    :right => (1, 0)
    :up => (0, -1)
    :down => (0, 1)
  }

  max(moving.left + across, other.left) < min(moving.right + across, other.right)
    and max(moving.top + down, other.top) < min(moving.bottom + down, other.bottom)
}

// Moves the leading edge one cell in that direction.
pub fn Rect.stretched(self, direction: Direction) -> Rect {
  match direction {
    :left => Rect { ..self, left: @left - 1 }
    :right => Rect { ..self, right: @right + 1 }
    :up => Rect { ..self, top: @top - 1 }
    :down => Rect { ..self, bottom: @bottom + 1 }
  }
}

// Moves the trailing edge one cell in that direction.
pub fn Rect.squeezed(self, direction: Direction) -> Rect {
  match direction {
    :left => Rect { ..self, right: @right - 1 }
    :right => Rect { ..self, left: @left + 1 }
    :up => Rect { ..self, bottom: @bottom - 1 }
    :down => Rect { ..self, top: @top + 1 }
  }
}

pub fn Rect.slid(self, direction: Direction) -> Rect { @stretched(direction).squeezed(direction) }

// Whether the two top left corners are one cell apart, and not diagonally.
pub fn Rect.is_one_step_from(self, other: Rect) -> Bool {
  claim result == ((@left - other.left, @top - other.top) is (-1 | 1, 0) | (0, -1 | 1))

  (@left - other.left).abs() + (@top - other.top).abs() == 1
}
