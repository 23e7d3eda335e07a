// The seasons: the running or latest one, each finished one, and the list of those.
import locale
import ../../share/direction { isolated }
import ../../src/account
import ../../src/standings { PastPage }
import ./layout { Shell }
import ./season { Season }
import ./season_controls { SeasonControls, StartButton }

view CurrentSeasonScreen() at "/seasons" in Shell {
  live current = await Server.standings.current()
  live finished = await Server.standings.finished(none)
  live is_staff = await Server.account.is_staff()

  <title>"Seasons"</title>
  if @current is some(season) {
    <Season key={season.id} season={season}>
      if @is_staff {
        <SeasonControls season={season}/>
        if season.finished_at is not none { <StartButton/> }
      }
    </Season>
  } else {
    <header>
      <h1>"Seasons"</h1>
      if @is_staff { <StartButton/> }
    </header>
    <p class="empty">"No season has started yet. A season is a run of puzzles with one table."</p>
  }
  if not @finished.seasons.is_empty() {
    <section class="stack">
      <h2>"Finished seasons"</h2>
      <FinishedSeasons page={@finished}/>
    </section>
  }
}

view SeasonScreen(id: Text) at "/seasons/{id}" in Shell {
  live season = await Server.standings.one(id)
  live is_staff = await Server.account.is_staff()

  <title>{isolated(@season.title)}</title>
  <Season season={@season}>
    if @is_staff { <SeasonControls season={@season}/> }
  </Season>
}

view OlderSeasonsScreen(cursor: Text? = none) at "/seasons/finished" in Shell {
  live finished = await Server.standings.finished(cursor)

  <title>"Finished seasons"</title>
  <h1>"Finished seasons"</h1>
  <FinishedSeasons page={@finished}/>
}

view FinishedSeasons(page: PastPage) {
  <ul class="list finished-seasons">
    for season in page.seasons {
      <li>
        <div>
          <a href="/seasons/{season.id}">{isolated(season.title)}</a>
          <small>"Finished {locale.date_time(season.finished_at)}"</small>
        </div>
      </li>
    }
  </ul>
  if page.next is some(next) {
    <p><a href="/seasons/finished?cursor={next}">"Older seasons"</a></p>
  }
}
