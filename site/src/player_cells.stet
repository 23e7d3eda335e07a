// How a player's place and name are shown, in a puzzle's ranking and in a season's table.
import ../../share/direction { isolated }

pub view Place(place: Int?) {
  if place is some(number) {
    <span class="place place-{number}">"{number}"</span>
  } else {
    <small class="muted">"Unsolved"</small>
  }
}

pub fn player_label(name: Str, is_mine: Bool) -> Text {
  if is_mine { "{isolated(name)} (you)" } else { isolated(name) }
}
