// The state of the interface.
import ./grid { Door, Rect }

pub data App { floor: Rect, doors: List<Door> }

pub fn App.new() -> App {
  App { floor: grid.floor_of(6), doors: [Door { side: :bottom, left: 2 }] }
}
