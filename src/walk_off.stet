// A replay of the riders walking off at a station, one step at a time.
import ./alight { Exit }
import ./grid { Direction, Door, Rect }
import ./rider { Rider }

pub data Scene { standing: List<Rider>, walker: Rider }

pub fn scenes(exits: [Exit], open_doors: [Door]) -> List<Scene> {
  exits.flat_map(exit => {
    var standing = copy exit.crowd
    leaver = standing.remove(exit.index)
    places = exit.route + [step_outside(exit.route[exit.route.size - 1], open_doors)]
    places.map(place => Scene { standing, walker: Rider { ..leaver, place } })
  })
}

fn step_outside(doorway: Rect, open_doors: [Door]) -> Rect {
  door = open_doors.first_where(open => open.admits(doorway)) else panic("a route ends at a door")
  outward: Direction = if door.side is :top { :up } else { :down }
  doorway.slid(outward)
}
