// Bookmarking a position, and jumping to it.
part of game

// A position that was reached with tips keeps its mark, so that it can't lead to stars.
pub data Bookmark { trip: Trip, is_marked: Bool }

pub fn Game.set_bookmark(edit self) {
  claim self == Game { ..old self, bookmark: @bookmark }
  claim @bookmark
    == if @trip.is_over() {
      old @bookmark
    } else {
      Bookmark { trip: @trip, is_marked: @is_marked() }
    }

  if not @trip.is_over() {
    @bookmark = Bookmark { trip: @trip, is_marked: @is_marked() }
  }
}

// Goes to the bookmark, as one step to undo.
pub fn Game.jump(edit self) {
  claim @trip
    == if @bookmark is some(saved) and not position.is_same(saved.trip, old @trip) {
      saved.trip
    } else {
      old @trip
    }

  claim if @trip == old @trip {
    self == old self
  } else {
    @is_marked() == ((old self).is_marked() or @bookmark?.is_marked == true)
      and @past
        == old @past
          + [Snapshot { trip: old @trip, change: :jump(@is_marked() != (old self).is_marked()) }]
  }

  // A jump neither counts as a tip nor hides one.
  claim (@mark is :from_tip) == (old @mark is :from_tip)

  saved = @bookmark else return
  if position.is_same(saved.trip, @trip) { return }
  was_anyone_waiting = not @trip.waiting.is_empty()
  brought_mark = saved.is_marked and not @is_marked()
  @tip = none
  @past.push(Snapshot { trip: replace(edit @trip, saved.trip), change: :jump(brought_mark) })
  if brought_mark { @mark = :from_bookmark }
  @choose_again(was_anyone_waiting)
}
