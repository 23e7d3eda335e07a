// Runs a season, by calls to the server.
import server/scenarios { TestClient, wait }
import ../scoring { RoundScore }
import ../seasons { BestCount, Title }
import ../shots
import ./players { contest, solve_in_order, stray }
import ./setters { published }
import ./users { joined, signed_in }

// Has the admin start a season, and returns its id.
pub fn started(title: Title = "Spring", best: BestCount = 2) -> Text {
  signed_in("admin").send(Server.seasons.start(title, best))
}

// Publishes the detour for an hour, has the admin add it to the season, and returns its id.
pub fn new_round(season_id: Str, setter: TestClient, title: Title = "Detour") -> Text {
  id = published(setter, title)
  signed_in("admin").send(Server.seasons.add_round(season_id, id))
  id
}

// Starts "Spring", whose first round has been played and is still open. Returns the season's id.
pub fn spring_begun() -> Text {
  (season, id) = (started("Spring", 2), published(joined("ann"), "Dawn"))
  _ = contest(id)
  signed_in("admin").send(Server.seasons.add_round(season, id))
  season
}

// Plays two more rounds of it, lets all three close, and returns the second's id.
pub fn play_on(season: Str) -> Text {
  second = new_round(season, signed_in("bo"), "Noon")
  solve_in_order(second, "cy ann ed")
  signed_in("di").send(Server.shots.fire(second, stray(0)))
  solve_in_order(new_round(season, signed_in("cy"), "Dusk"), "ed bo ann di")
  wait(61m)
  second
}

// A player's rounds as in "(5) 10 Set -", where a score that doesn't count is in brackets.
pub fn written(scores: [RoundScore]) -> Text {
  words: List<Text> = scores.map(score => match score {
    :set => "Set"
    :no_shot => "-"
    :counted(earned) => "{earned}"
    :dropped(earned) => "({earned})"
  })

  words.join(" ")
}
