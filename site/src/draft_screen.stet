// Where a setter builds a bench. Each change is saved as it's made.
import calls { Seen }
import router
import widgets/dialog
import ../../share/bench { Bench }
import ../../share/direction { isolated }
import ../../share/parts { Setup }
import ../../src/drafts { Design, Note, Title, Version }
import ./dial_panel { DialPanel }
import ./layout { Shell }
import ./live_bench { LiveBench, live_bench }
import ./publish_dialog { PublishDialog }
import ./toolbar

view DraftScreen(id: Text) at "/workshop/{id}" in Shell {
  // This is none once the draft has been published or deleted.
  live found = await Server.drafts.one(id)
  live is_gone = @found is none
  var first = @found else placeholder()
  var title: Text = @first.design.title
  var note: Text = @first.design.note
  live building = live_bench(@first.design.setup, :setter, on.change: save())

  // What this tab last loaded or saved, its later saves that may have worked, oldest first, and the
  // one that's on its way. If the server has any other version, that came from elsewhere.
  var saved = @first
  live stored = @found else @saved
  var unconfirmed = List<Version>()
  var sending: Version? = none
  live earlier = [@saved] + @unconfirmed
  live own_versions = if @sending is some(latest) { @earlier + [latest] } else { @earlier }
  live is_changed_elsewhere = @sending != @stored and not may_replace(@earlier, @stored)

  // Text that isn't valid stays in its field, and everything else is still saved.
  live design = Design {
    title: Title.of(@title) else @saved.design.title,
    note: Note.of(@note) else @saved.design.note,
    setup: @building.work.setup,
  }

  live is_text_valid = @design.title == @title and @design.note == @note
  live needs_saving = @own_versions.map(it => it.design) != [@design]
  live has_unsaved_work = @needs_saving or not @is_text_valid
  live is_saved = not @has_unsaved_work and not @is_changed_elsewhere and not @is_gone

  // Another tab's change is told first, since "Save this version" would overwrite it.
  var failure: Text? = none
  live problem = if @is_changed_elsewhere {
    "This draft has been changed in another tab or on another device."
  } else {
    @failure
  }

  var is_publishing = false

  // Once this tab deletes or publishes the draft, the editor stays until the next screen has come.
  var is_removing = false

  // Unsaved work whose draft has gone stays until the setter keeps or discards it, even if they go
  // on to undo it.
  var was_stranded = false
  live is_stranded = @is_gone and not @is_removing and (@has_unsaved_work or @was_stranded)
  var is_keeping = false

  task stay_stranded {
    run while @is_stranded

    @was_stranded = true
  }

  // This asks even while a save is on its way, since that may yet fail.
  task guard_unsaved_work {
    run while @has_unsaved_work or @is_stranded

    await router.ask_before_leaving("Your changes aren't saved yet. Leave anyway?")
  }

  // Saves go on after a setter has left. If they come back first, the screen waits for those.
  var is_catching_up = Server.drafts.save.pending_for(id) is not none

  task catch_up {
    run while @is_catching_up

    await until Server.drafts.save.pending_for(id) is none
    use_stored()
    @is_catching_up = false
  }

  action save() {
    queue if running

    if @is_removing or @is_gone { return }

    // The same design keeps its stamp, or other tabs would take it for a change.
    stamp = if @design == @saved.design { @saved.stamp } else { Random.below(1 << 52) }
    version = Version { design: @design, stamp }
    if @needs_saving {
      @sending = version
      await write_over(@earlier, :save(version)) catch error {
        if error.kind is :uncertain { @unconfirmed.push(version) }
        (@sending, @failure) = (none, error.message)
        return
      }
    }

    (@saved, @unconfirmed, @sending, @failure) = (version, [], none, none)
  }

  // Replaces whichever of these versions the server has, and is refused if it has another. That's
  // usually the last of them, and a refusal brings `stored` up to date.
  fn write_over(versions: List<Version>, write: Write) {
    await send(id, versions[versions.size - 1], write) catch error {
      if error.code != "changed_elsewhere" or not may_replace(versions, @stored) { fail error }
      await send(id, @stored, write)
    }
  }

  fn keep_mine() {
    @saved = @stored
    @failure = none
    save()
  }

  fn use_stored() {
    (@title, @note, @saved) = (@stored.design.title, @stored.design.note, @stored)
    @failure = none
    @building.work.load(@stored.design.setup)
    save()  // An earlier save may still be on its way.
  }

  fn delete() {
    if await dialog.confirm(
      "Delete “{isolated(@design.title)}”?",
      accept: "Delete",
      is_destructive: true,
    ) {
      @is_removing = true
      await write_over(@own_versions, :delete) catch error {
        // Its reply was lost, and it seems to have worked.
        if error.kind is :uncertain and @is_gone { return router.replace("/workshop") }
        @is_removing = false
        save()  // Changes were held back meanwhile.
        fail error
      }

      router.replace("/workshop")
    }
  }

  fn keep_as_new() {
    @is_keeping = true
    new_id = await Server.drafts.keep(@design) catch error {
      @is_keeping = false
      fail error
    }

    router.replace("/workshop/{new_id}")
  }

  if @is_gone and not @is_stranded and not @is_removing {
    <div class="outside stack">
      <h1>"You have no such draft. It may have been published or deleted."</h1>
      <a href="/">"Go to the puzzles"</a>
    </div>
    return
  }

  <title>{isolated(@design.title)}</title>
  if @is_catching_up {
    <p role="status">"Saving your last changes…"</p>
    return
  }

  // A change that's made while the work is being kept would be left behind.
  <div class="screen" on.keydown={if not @is_keeping { toolbar.press_key(@building.work, event) }}>
    <header>
      <hgroup>
        <h1>{isolated(@design.title)}</h1>
        <p>
          if @is_saved { "Draft saved. Only you can see it." } else { "Not saved yet." }
          if not @building.is_solved { " Solve it yourself to publish it." }
        </p>
      </hgroup>
      if not @is_stranded {
        <button class="ghost" on.click={await delete()}>"Delete draft"</button>
        <button
          class="primary"
          disabled={not @building.is_solved or not @is_text_valid or @problem is not none}
          on.click={@is_publishing = true}
        >
          "Publish"
        </button>
      }
    </header>
    if @is_publishing and not @is_stranded {
      <PublishDialog
        draft_id={id}
        design={@design}
        is_saved={@is_saved}
        on.close={@is_publishing = false}
        on.publish={
          @is_removing = true
          router.replace("/puzzles/{value}")
        }
      />
    }
    if @is_stranded {
      <div class="alert warning row" role="alert">
        <p>"This draft has been published or deleted elsewhere."</p>
        <button class="end" disabled={not @is_text_valid} on.click={await keep_as_new()}>
          "Keep as a new draft"
        </button>
        <button disabled={@is_keeping} on.click={router.replace("/workshop")}>"Discard"</button>
      </div>
    } else if @problem is some(problem) {
      <div class="alert warning row" role="alert">
        <p>{problem}</p>
        <button class="end" on.click={keep_mine()}>"Save this version"</button>
        <button on.click={use_stored()}>"Load the saved version"</button>
      </div>
    }
    <div class="screen" inert={@is_keeping}>
      <DialPanel work={@building.work}/>
      <div class="workbench">
        <LiveBench bench={@building} title="Your layout">
          view below() {
            <Wording title={edit @title} note={edit @note} on.input={save()}/>
          }
        </LiveBench>
      </div>
    </div>
  </div>
}

// What the editor holds, and never shows, if the draft had gone before the screen opened.
fn placeholder() -> Version {
  setup = Setup { bench: Bench.blank(), layout: [] }
  Version { design: Design { title: "Draft", note: "", setup }, stamp: 0 }
}

// Whether a tab that has these versions would undo nobody's work by replacing the stored one. If
// it's sure of what it last saved, it doesn't mind changes elsewhere that came back to that design.
fn may_replace(versions: [Version], stored: Version) -> Bool {
  versions.has(stored) or versions.map(it => it.design) == [stored.design]
}

type Write = save(Version) | delete

fn send(id: Str, expected: Version, write: Write) {
  // allow(unchecked-edit): this is one of the tab's own versions, which no refresh changes.
  seen = Seen.of(expected)
  match write {
    :save(version) => await Server.drafts.save(id, seen, version)
    :delete => await Server.drafts.delete(id, seen)
  }
}

view Wording(edit title: Text, edit note: Text, ...section) {
  <section class="card stack" ...>
    <label>"Title" <input value={edit @title}/></label>
    if Title.of(@title) is none {
      <small class="danger" role="alert">"Enter a title of up to 60 characters."</small>
    }
    <label>"Note for players" <textarea value={edit @note}></textarea></label>
    if Note.of(@note) is none {
      <small class="danger" role="alert">"Keep the note to 300 characters."</small>
    }
  </section>
}
