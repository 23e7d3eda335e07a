// Where a setter builds a bench. Each change is saved as it's made.
import calls { Seen }
import router
import widgets/dialog
import ../../share/outcome { Outcome }
import ../../src/drafts { Design, Note, Title, Version }
import ./console { BenchConsole }
import ./dial_panel { DialPanel }
import ./editor { editor }
import ./layout { Shell }
import ./playback { playback }
import ./publish_dialog { PublishDialog }
import ./report { Report }
import ./toolbar

view DraftScreen(id: Text) at "/workshop/{id}" in Shell {
  live stored = await Server.drafts.one(id)
  var title: Text = @stored.design.title
  var note: Text = @stored.design.note
  live work = editor(@stored.design.setup, :setter, on.change: {
    @film.finish()
    save()
  })

  live shot = Outcome.of(@work.setup.bench, @work.setup.layout)
  live film = playback(@shot.pieces)

  // What this tab last loaded or saved, its later saves that may have worked, oldest first, and the
  // one that's on its way. If the server has any other version, that came from elsewhere.
  var saved = @stored
  var unconfirmed = List<Version>()
  var sending: Version? = none
  live earlier = [@saved] + @unconfirmed
  live own_versions = if @sending is some(latest) { @earlier + [latest] } else { @earlier }
  live is_changed_elsewhere = @sending != @stored and not may_replace(@earlier, @stored)

  // Text that isn't valid stays in its field, and everything else is still saved.
  live design = Design {
    title: Title.of(@title) else @saved.design.title,
    note: Note.of(@note) else @saved.design.note,
    setup: @work.setup,
  }

  live is_text_valid = @design.title == @title and @design.note == @note
  live needs_saving = @own_versions.map(it => it.design) != [@design]
  live is_saved = @is_text_valid and not @needs_saving and not @is_changed_elsewhere

  // Another tab's change is told first, since "Save this version" would overwrite it.
  var failure: Text? = none
  live problem = if @is_changed_elsewhere {
    "This draft has been changed in another tab or on another device."
  } else {
    @failure
  }

  var is_publishing = false
  var is_deleting = false

  // This asks even while a save is on its way, since that may yet fail.
  task guard_unsaved_work {
    run while @needs_saving or not @is_text_valid

    await router.ask_before_leaving("Your changes aren't saved yet. Leave anyway?")
  }

  // Saves go on after a setter has left. If they come back first, the screen waits for those.
  var is_catching_up = Server.drafts.save.pending_for(id) is not none

  task catch_up {
    run while @is_catching_up

    await until Server.drafts.save.pending_for(id) is none
    use_stored()
    @is_catching_up = false
  }

  action save() {
    queue if running

    if @is_deleting { return }

    // The same design keeps its stamp, or other tabs would take it for a change.
    stamp = if @design == @saved.design { @saved.stamp } else { Random.below(1 << 52) }
    version = Version { design: @design, stamp }
    if @needs_saving {
      @sending = version
      await write_over(@earlier, :save(version)) catch error {
        if error.kind is :uncertain { @unconfirmed.push(version) }
        (@sending, @failure) = (none, error.message)
        return
      }
    }

    (@saved, @unconfirmed, @sending, @failure) = (version, [], none, none)
  }

  // Replaces whichever of these versions the server has, and is refused if it has another. That's
  // usually the last of them, and a refusal brings `stored` up to date.
  fn write_over(versions: List<Version>, write: Write) {
    await send(id, versions[versions.size - 1], write) catch error {
      if error.code != "changed_elsewhere" or not may_replace(versions, @stored) { fail error }
      await send(id, @stored, write)
    }
  }

  fn keep_mine() {
    @saved = @stored
    @failure = none
    save()
  }

  fn use_stored() {
    (@title, @note, @saved) = (@stored.design.title, @stored.design.note, @stored)
    @failure = none
    @work.load(@stored.design.setup)
    save()  // An earlier save may still be on its way.
  }

  fn delete() {
    if await dialog.confirm("Delete “{@design.title}”?", accept: "Delete", is_destructive: true) {
      @is_deleting = true
      await write_over(@own_versions, :delete) catch error {
        @is_deleting = false
        save()  // Changes were held back meanwhile.
        fail error
      }

      router.replace("/workshop")
    }
  }

  <title>{@design.title}</title>
  if @is_catching_up {
    <p role="status">"Saving your last changes…"</p>
    return
  }

  <div class="screen" on.keydown={toolbar.press_key(@work, event)}>
    <header>
      <hgroup>
        <h1>{@design.title}</h1>
        <p>
          if @is_saved { "Draft saved. Only you can see it." } else { "Not saved yet." }
          if @shot.verdict is not :solved { " Solve it yourself to publish it." }
        </p>
      </hgroup>
      <button class="ghost" on.click={await delete()}>"Delete draft"</button>
      <button
        class="primary"
        disabled={@shot.verdict is not :solved or not @is_text_valid or @problem is not none}
        on.click={@is_publishing = true}
      >
        "Publish"
      </button>
    </header>
    if @is_publishing {
      <PublishDialog
        draft_id={id}
        design={@design}
        is_saved={@is_saved}
        on.close={@is_publishing = false}
      />
    }
    if @problem is some(problem) {
      <div class="alert warning row" role="alert">
        <p>{problem}</p>
        <button class="end" on.click={keep_mine()}>"Save this version"</button>
        <button on.click={use_stored()}>"Load the saved version"</button>
      </div>
    }
    <DialPanel work={@work}/>
    <div class="workbench">
      <BenchConsole
        work={@work}
        pieces={@shot.pieces}
        is_solved={@shot.verdict is :solved}
        film={@film}
      />
      <aside>
        <Report title="Your layout" shot={@shot} goal={@work.setup.bench.goal} film={@film}/>
        <Wording title={edit @title} note={edit @note} on.input={save()}/>
      </aside>
    </div>
  </div>
}

// Whether a tab that has these versions would undo nobody's work by replacing the stored one. If
// it's sure of what it last saved, it doesn't mind changes elsewhere that came back to that design.
fn may_replace(versions: [Version], stored: Version) -> Bool {
  versions.has(stored) or versions.map(it => it.design) == [stored.design]
}

type Write = save(Version) | delete

fn send(id: Str, expected: Version, write: Write) {
  // allow(unchecked-edit): this is one of the tab's own versions, which no refresh changes.
  seen = Seen.of(expected)
  match write {
    :save(version) => await Server.drafts.save(id, seen, version)
    :delete => await Server.drafts.delete(id, seen)
  }
}

view Wording(edit title: Text, edit note: Text, ...section) {
  <section class="card stack" ...>
    <label>"Title" <input value={edit @title}/></label>
    if Title.of(@title) is none {
      <small class="danger" role="alert">"Enter a title of up to 60 characters."</small>
    }
    <label>"Note for players" <textarea value={edit @note}></textarea></label>
    if Note.of(@note) is none {
      <small class="danger" role="alert">"Keep the note to 300 characters."</small>
    }
  </section>
}
