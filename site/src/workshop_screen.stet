// A setter's drafts, and the form that starts a new one.
import router
import ../../share/outcome
import ../../src/drafts
import ./layout { Shell }
import ./tile { Tile }

view WorkshopScreen() at "/workshop" in Shell {
  live my_drafts = await Server.drafts.list()

  <title>"Workshop"</title>
  <header>
    <hgroup>
      <h1>"Workshop"</h1>
      <p>"Build a bench, solve it yourself, and then publish it. Only you can see a draft."</p>
    </hgroup>
    <form
      class="row"
      on.submit={
        id = await Server.drafts.create(form)
        router.push("/workshop/{id}")
      }
    >
      <div>
        <input name="title" aria-label="Title" placeholder="Title of a new bench" required/>
      </div>
      <button class="primary">"Start building"</button>
    </form>
  </header>
  if @my_drafts.is_empty() {
    <p class="empty">"You have no drafts. Give a bench a title to begin."</p>
  }
  <ul class="tiles">
    for own in @my_drafts {
      <Tile title={own.design.title} href="/workshop/{own.id}" bench={own.design.setup.bench}>
        if outcome.solves(own.design.setup.bench, own.design.setup.layout) {
          <span class="badge success">"Ready to publish"</span>
        } else {
          <span class="badge">"Not solved yet"</span>
        }
      </Tile>
    }
  </ul>
}
