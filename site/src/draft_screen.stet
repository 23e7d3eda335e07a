// Where a setter builds a bench. Each change is saved as it's made.
import calls { Seen }
import router
import widgets/dialog
import ../../share/outcome { Outcome }
import ../../src/drafts { Design }
import ./console { BenchConsole }
import ./dial_panel { DialPanel }
import ./editor { editor }
import ./layout { Shell }
import ./playback { playback }
import ./publish_dialog { PublishDialog }
import ./report { Report }
import ./toolbar

view DraftScreen(id: Text) at "/workshop/{id}" in Shell {
  live stored = await Server.drafts.one(id)
  var title = @stored.title
  var note = @stored.note
  live work = editor(@stored.setup, :setter, on.change: {
    @film.finish()
    save()
  })

  live design = Design { title: @title, note: @note, setup: @work.setup }
  live shot = Outcome.of(@work.setup.bench, @work.setup.layout)
  live film = playback(@shot.pieces)

  // What this tab last loaded or saved. It differs from what's stored if another tab has saved.
  var saved = @stored
  var problem: Text? = none
  var is_publishing = false

  action save() {
    queue if running

    sent = @design
    if sent == @saved { return }

    // allow(unchecked-edit): this is the tab's own copy, which no refresh changes.
    await Server.drafts.save(id, Seen.of(@saved), sent) catch error {
      @problem = error.message
      return
    }

    @saved = sent
    @problem = none
  }

  fn keep_mine() {
    @saved = @stored
    @problem = none
    save()
  }

  fn use_stored() {
    (@title, @note, @saved) = (@stored.title, @stored.note, @stored)
    @problem = none
    @work.load(@stored.setup)
  }

  fn delete() {
    if await dialog.confirm("Delete “{@title}”?", accept: "Delete", is_destructive: true) {
      // allow(unchecked-edit): this is the tab's own copy, which no refresh changes.
      await Server.drafts.delete(id, Seen.of(@saved))
      router.replace("/workshop")
    }
  }

  <title>{@title}</title>
  <div class="screen" on.keydown={toolbar.press_key(@work, event)}>
    <header>
      <hgroup>
        <h1>{@title}</h1>
        <p>
          if @design == @saved { "Draft saved. Only you can see it." } else { "Not saved yet." }
          if @shot.verdict is not :solved { " Solve it yourself to publish it." }
        </p>
      </hgroup>
      <button class="ghost" on.click={await delete()}>"Delete draft"</button>
      <button
        class="primary"
        disabled={@shot.verdict is not :solved}
        on.click={@is_publishing = true}
      >
        "Publish"
      </button>
    </header>
    if @is_publishing {
      <PublishDialog
        draft_id={id}
        design={@design}
        is_saved={@design == @saved}
        on.close={@is_publishing = false}
      />
    }
    if @problem is some(problem) {
      <div class="alert warning row" role="alert">
        <p>{problem}</p>
        <button class="end" on.click={keep_mine()}>"Save this version"</button>
        <button on.click={use_stored()}>"Load the saved version"</button>
      </div>
    }
    <DialPanel work={@work}/>
    <div class="workbench">
      <BenchConsole work={@work} pieces={@shot.pieces} film={@film}/>
      <aside>
        <Report title="Your layout" shot={@shot} goal={@work.setup.bench.goal} film={@film}/>
        <section class="card stack">
          <label>
            "Title"
            <input
              value={@title}
              on.change={
                @title = value
                save()
              }
            />
          </label>
          <label>
            "Note for players"
            <textarea
              value={@note}
              on.change={
                @note = value
                save()
              }
            ></textarea>
          </label>
        </section>
      </aside>
    </div>
  </div>
}
