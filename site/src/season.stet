// One season: its open rounds, its table, its closed rounds, and how they're scored.
import icons { Icon }
import locale
import ../../share/direction { isolated }
import ../../share/points
import ../../src/standings { ListedRound, Row, SeasonStandings }
import ./puzzle_labels { StandingBadge }
import ./season_table { SeasonTable }

// The children are the buttons beside its title.
pub view Season(season: SeasonStandings, children: view()) {
  open = season.rounds.filter(it => not it.is_closed).sorted_by(it => (it.closes_at, it.number))
  closed = season.rounds.filter(it => it.is_closed)

  <header>
    <hgroup>
      <h1>{isolated(season.title)}</h1>
      <p class="byline">
        if season.finished_at is some(at) {
          "This season finished {locale.date_time(at)}."
        } else {
          "This season is running."
        }
      </p>
    </hgroup>
    children()
  </header>
  if season.finished_at is not none { <Champions rows={season.rows}/> }
  if not open.is_empty() {
    <section class="stack open-rounds">
      <h2>"Open rounds"</h2>
      <RoundList rounds={open}/>
    </section>
  }
  <SeasonTable season={season}/>
  <div class="columns">
    <section class="stack closed-rounds">
      <h2>"Closed rounds"</h2>
      if season.rounds.is_empty() {
        <p class="muted">"This season has no rounds."</p>
      } else if closed.is_empty() {
        <p class="muted">"No round has closed yet."</p>
      }
      <RoundList rounds={closed}/>
    </section>
    <Scoring best={season.best}/>
  </div>
}

view Champions(rows: [Row]) {
  names = rows.filter(row => row.is_champion).map(row => isolated(row.player))

  if names.is_empty() {
    <p class="alert champions">"Nobody scored, so there's no champion."</p>
  } else {
    <p class="alert success champions">
      <Icon name={icons.trophy}/>
      <strong>
        if names.size == 1 { "Champion: " } else { "Champions: " }
        {names.join(", ")}
      </strong>
    </p>
  }
}

view RoundList(rounds: [ListedRound]) {
  <ul class="list rounds">
    for round in rounds { <RoundItem round={round}/> }
  </ul>
}

view RoundItem(round: ListedRound) {
  <li>
    <div>
      <a href="/puzzles/{round.id}">"Round {round.number}: {isolated(round.title)}"</a>
      <small>
        if round.is_closed { "Closed " } else { "Closes " }
        {locale.date_time(round.closes_at)}
      </small>
    </div>
    <StandingBadge standing={round.standing}/>
  </li>
}

view Scoring(best: Int) {
  first_six = List.filled_by(6, i => Text("{points.for_place(i + 1)}")).join(", ")

  <section class="stack scoring">
    <h2>"Scoring"</h2>
    <p>
      "A round scores once it closes. Places 1 to 7 earn {first_six} and {points.for_place(7)} points, and any other solver earns {points.for_place(8)}. Those who share a place each get its points in full."
    </p>
    <p>
      if best == 1 {
        "Your total is your best round."
      } else {
        "Your total is the sum of your best {best} rounds."
      }
      " Scores that don't count are struck through, and of equal scores the earlier round counts first."
    </p>
    <p>
      "The table is ordered by total, and then by first places in all the rounds. A 0 is a round that wasn't solved, a dash is one with no shot, and “Set” marks a round's setter."
    </p>
  </section>
}
