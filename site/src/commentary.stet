// The line under the beach that says what's happening.
import ./boardwalk { player }
import ./game
import ./hour { Hour }
import ./summary

pub fn current() -> Text {
  match game.phase {
    :choosing => ""
    :shifting if game.hour == 0 =>
      "It's day {game.today.number} at {game.today.beach.title}. Here we go!"
    :shifting => "The shade and the tide move, and so does the crowd."
    :rolling => advice(game.hour)
    :trying => describe_try(game.tried())
    :braking => "You park at place {game.carts.places[player] + 1}."
    :weighing(rival) => "{game.sellers[rival].title} counts the customers at each place in reach…"
    :moving(rival) => describe_move(game.today.hours[game.hour], rival)
    :selling => "Everyone walks to the nearest cart."
    :reviewing | :closed => review(game.today.hours[game.hour])
  }
}

table advice(hour: Int) -> Str {
  0    => "Press Space or Brake to park at the pink mark. The pink towels are yours, until a rival moves."
  1    => "The colored line is a rival's reach. If it runs past you, they can hop to your far side."
  2    => "It's heating up, and people are looking for shade."
  3    => "A rival that can't reach your far side can only squeeze you from the near one."
  4    => "Rivals never plan ahead. You can lure one away from where the crowd is going."
  5    => "The worst of the heat is over, and the sea is tempting people back."
  6    => "People are starting to go home. Make the rest count."
  else => "Last orders!"
}

fn describe_try(tried: Hour) -> Text {
  places = tried.carts().places
  var line = "At place {places[player] + 1} you'd sell {tried.sales[player]}."
  for rival in 1..places.size {
    reply = if places[rival] == tried.start.carts.places[rival] { "stay at" } else { "move to" }
    line.add(" {game.sellers[rival].title} would {reply} {places[rival] + 1}.")
  }

  line
}

fn describe_move(played: Hour, rival: Int) -> Text {
  name = game.sellers[rival].title
  (from, to) = (played.start.carts.places[rival], played.carts().places[rival])
  if from == to {
    return "{name} can't do better, and stays at place {to + 1}."
  }

  yours = played.carts().places[player]
  if (from < yours) != (to < yours) {
    return "{name} hops over you, from place {from + 1} to {to + 1}!"
  }

  "{name} moves from place {from + 1} to {to + 1}."
}

fn review(played: Hour) -> Text {
  (sold, best) = (played.sales[player], played.best())
  verdict = if summary.is_perfect(played.sales, best) {
    "Perfect! No place would have sold more."
  } else {
    "Place {best.place + 1} would have sold {best.cones}."
  }

  // The tiles only need explaining the first time.
  note = if game.hour == 0 {
    " The tiles show what each place was worth, after the replies."
  } else {
    ""
  }

  "You sold {sold.with_noun("cone", "cones")}. {verdict}{note}"
}
