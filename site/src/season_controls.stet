// The buttons with which staff run a season.
import editing { Draft }
import widgets/dialog
import ../../share/direction { isolated }
import ../../src/seasons
import ../../src/standings { SeasonStandings }
import ./layout { Field }

pub view StartButton() {
  var is_starting = false

  <button class="primary" on.click={@is_starting = true}>"Start a season"</button>
  if @is_starting {
    <dialog.Dialog aria-label="Start a season" on.close={@is_starting = false}>
      <form
        on.submit={
          _ = await Server.seasons.start(form)
          @is_starting = false
        }
      >
        <h2>"Start a season"</h2>
        <Field label="Title" name="title" required autocomplete="off"/>
        <Field label="Best rounds that count" name="best" inputmode="numeric" required/>
        <p class="muted">
          "Each player's total is the sum of this many of their best rounds, from 1 to 30. It can't be changed later."
        </p>
        <footer>
          <button type="button" on.click={@is_starting = false}>"Cancel"</button>
          <button class="primary">"Start"</button>
        </footer>
      </form>
    </dialog.Dialog>
  }
}

pub view SeasonControls(season: SeasonStandings) {
  var is_retitling = false

  fn finish(id: Text) {
    if await dialog.confirm(
      "Finish “{isolated(season.title)}”?",
      "No more rounds can be added, and whoever is first becomes its champion. This can't be undone.",
      accept: "Finish it",
      is_destructive: true,
    ) {
      await Server.seasons.finish(id)
    }
  }

  <button class="ghost" on.click={@is_retitling = true}>"Retitle"</button>
  if season.finished_at is none {
    <button on.click={await finish(season.id)}>"Finish the season"</button>
  }
  if @is_retitling {
    <RetitleDialog season={season} on.close={@is_retitling = false}/>
  }
}

view RetitleDialog(season: SeasonStandings, on.close) {
  var draft = Draft.of(season.title)

  <dialog.Dialog aria-label="Retitle this season" on.close={on.close()}>
    <form
      edits={edit @draft}
      key={season.id}
      on.submit={
        await Server.seasons.retitle(season.id, form)
        await on.close()
      }
    >
      <h2>"Retitle this season"</h2>
      <div><label>"Title" <input value={edit @draft} required autocomplete="off"/></label></div>
      <footer>
        <button type="button" on.click={on.close()}>"Cancel"</button>
        <button class="primary">"Save"</button>
      </footer>
    </form>
  </dialog.Dialog>
}
