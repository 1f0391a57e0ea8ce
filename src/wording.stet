// What the game says to the player.
import extra/tui { Run }
import ./car { Aim, Car, Refusal, Spot }
import ./game { Game, Tip }
import ./page
import ./picture
import ./plan { Step }
import ./rider { Kind, Passenger }
import ./trip { Trip }

pub table title(kind: Kind) -> Str {
  :commuter => "Commuter"
  :puffer   => "Puffer coat"
  :parka    => "Parka"
  :suitcase => "Suitcase"
  :cello    => "Cello"
  :trunk    => "Trunk"
}

pub fn stated_size(kind: Kind) -> Text {
  full = "{kind.width}×{kind.depth}"
  smallest = "{kind.min_width}×{kind.min_depth}"
  if full == smallest { "{full} rigid" } else { "{full} → {smallest}" }
}

pub fn choice(game: Game) -> Text {
  passenger = game.chosen() else return "Empty hands: nudge whoever stands in the doorway"
  kind = passenger.kind
  stop = game.trip.line.stations[passenger.stop].name
  "{title(kind)} for {stop}: {stated_size(kind)}, {kind.fare} points"
}

table explanation(refusal: Refusal) -> Str {
  :jammed          => "The crowd can't give that way, so nobody moves."
  :no_room_to_side => "There's room to step in, but not to that side, so nobody moves."
  :nobody_there    => "Nobody is standing in that part of the doorway."
  :springs_back    => "The coat just springs back."
  :out_of_reach    => "You can only reach an open doorway."
}

// What just happened, if it needs saying, and otherwise what would happen at the next station.
pub fn status(game: Game) -> Run {
  match game.outcome {
    :refused(refusal) => Run { text: explanation(refusal), style: page.bad }
    :out_of_pushes => Run {
      text: "No time for another push. Close the doors, or undo.",
      style: page.bad,
    }
    :arrived(got_off, 0) => Run {
      text: "{got_off} got off, and nobody missed this stop.",
      style: page.good,
    }
    :arrived(got_off, missed) => Run {
      text: "{got_off} got off, and {missed} missed this stop!",
      style: page.bad,
    }
    :nothing | :pushed(_) => forecast(game.trip)
  }
}

fn forecast(trip: Trip) -> Run {
  next = trip.line.stations[trip.station + 1]
  stuck = trip.stuck_next().size
  if stuck > 0 {
    text = "{stuck.with_noun("rider", "riders")} would have no way out at {next.name}."
    return Run { text, style: page.bad }
  }

  if trip.waiting.is_empty() {
    Run { text: "All aboard! Press Enter to leave for {next.name}.", style: page.good }
  } else {
    Run { text: "Nobody would be stuck at {next.name}.", style: page.dim }
  }
}

pub const mark = "with tips"

pub fn bookmark(saved: Trip) -> Text {
  "Bookmark: {saved.line.stations[saved.station].name}, {saved.score()}"
}

// Who, where and which aim.
pub fn tip_step(trip: Trip, step: Step) -> Text {
  match step {
    :board(passenger, spot, aim) => {
      who = trip.waiting.find(passenger) else panic("a tip boards someone who is waiting")
      place = spot_name(trip.car, spot, passenger.kind.width)
      "Tip: board {who + 1}, {rider_name(passenger)}, at {place}, {aim_name(aim)}."
    }
    :nudge(spot, aim) => {
      who = trip.car.rider_at(spot) else panic("a tip nudges someone who is in the doorway")
      passenger = trip.car.riders[who].passenger
      "Tip: nudge {rider_name(passenger)}, at {spot_name(trip.car, spot, 1)}, {aim_name(aim)}."
    }
    :close_doors => "Tip: close the doors."
  }
}

fn rider_name(passenger: Passenger) -> Text {
  "the {title(passenger.kind).lower_ascii()} for {picture.stop_letter(passenger.stop)}"
}

// Spots are counted from the left, as the arrow keys go through them.
fn spot_name(car: Car, spot: Spot, width: Size) -> Text {
  spots = car.spots(width)
  index = spots.find(spot) else panic("a tip's spot is in an open doorway")
  if spots.size == 1 { return "the {spot.side.name} door" }
  "{spot.side.name} spot {index + 1} of {spots.size}"
}

table aim_name(aim: Aim) -> Str {
  :left     => "to the left"
  :straight => "straight in"
  :right    => "to the right"
}

pub fn promise(tip: Tip, full_score: Int) -> Text {
  text = "G does it. It promises {tip.promise}."
  undos = tip.way_back else return text
  "{text} Way back to a tip for all {full_score}: {undos.with_noun("press", "presses")} of U."
}

pub fn stars(count: Size) -> Text { "★ ".repeat(count) + "☆ ".repeat(3 - count) }

pub table verdict(stars: Size, left_behind: Int) -> Str {
  0 | _ => "The complaints desk would like a word."
  1 | _ => "They got there. Some of them."
  2 | 0 => "A good run, but not everyone got off at their stop."
  2 | _ => "A good run, but there was room for one more."
  _ | _ => "Everyone carried, and not a stop missed!"
}
