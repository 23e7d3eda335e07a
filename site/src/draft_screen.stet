// Where a setter builds a bench. draft_saver.stet saves each change as it's made, and
// open_draft.stet follows the draft until it's published or deleted.
import router
import widgets/dialog
import ../../share/direction { isolated }
import ../../src/drafts { Design, Note, Title, Version }
import ./dial_panel { DialPanel }
import ./draft_saver { ShownDraft, draft_saver }
import ./layout { Shell }
import ./live_bench { LiveBench, live_bench }
import ./open_draft { open_draft }
import ./publish_dialog { PublishDialog }
import ./toolbar

view DraftScreen(id: Text) at "/workshop/{id}" in Shell {
  live on_server = await Server.drafts.one(id)

  // The editor outlasts its draft, since it may have unsaved work.
  var first = @on_server

  if @first is some(first) {
    <DraftEditor id={id} first={first} on_server={() => @on_server}/>
  } else {
    <NoSuchDraft/>
  }
}

view DraftEditor(id: Text, first: Version, on_server: fn() -> Version?) {
  var title: Text = first.design.title
  var note: Text = first.design.note
  live building = live_bench(first.design.setup, :setter, on.change: @draft.saver.save())
  live on_screen = ShownDraft { title: @title, note: @note, setup: @building.work.setup }
  live draft = open_draft(id, first, on_server, () => @on_screen, on.load: load(value))

  fn load(design: Design) {
    (@title, @note) = (design.title, design.note)
    @building.work.load(design.setup)
  }

  if @draft.stage is :gone {
    <NoSuchDraft/>
    return
  }

  <title>{isolated(@draft.saver.design.title)}</title>
  if @draft.stage is :catching_up {
    <p role="status">"Saving your last changes…"</p>
    return
  }

  // A change that's made while the work is being kept would be left behind.
  is_frozen = @draft.stage is :keeping

  <div class="screen" on.keydown={if not is_frozen { toolbar.press_key(@building.work, event) }}>
    <DraftHeading id={id} draft={@draft} is_solved={@building.is_solved}/>
    if @draft.is_stranded {
      <StrandedAlert draft={@draft}/>
    } else {
      <SavingAlert saver={@draft.saver}/>
    }
    <div class="screen" inert={is_frozen}>
      <DialPanel work={@building.work}/>
      <div class="workbench">
        <LiveBench bench={@building} title="Your layout">
          view below() {
            <Wording title={edit @title} note={edit @note} on.input={@draft.saver.save()}/>
          }
        </LiveBench>
      </div>
    </div>
  </div>
}

view DraftHeading(id: Text, draft: open_draft, is_solved: Bool) {
  var is_publishing = false

  fn delete() {
    question: Text = "Delete “{isolated(draft.saver.design.title)}”?"
    if await dialog.confirm(question, accept: "Delete", is_destructive: true) {
      await draft.delete()
    }
  }

  <header>
    <hgroup>
      <h1>{isolated(draft.saver.design.title)}</h1>
      <p>
        if draft.saver.is_saved { "Draft saved. Only you can see it." } else { "Not saved yet." }
        if not is_solved { " Solve it yourself to publish it." }
      </p>
    </hgroup>
    if not draft.is_stranded {
      <button class="ghost" on.click={await delete()}>"Delete draft"</button>
      <button
        class="primary"
        disabled={not is_solved or not draft.saver.is_text_valid or draft.saver.problem is not none}
        on.click={@is_publishing = true}
      >
        "Publish"
      </button>
    }
  </header>
  if @is_publishing and not draft.is_stranded {
    <PublishDialog
      draft_id={id}
      design={draft.saver.design}
      is_saved={draft.saver.is_saved}
      on.close={@is_publishing = false}
      on.publish={draft.leave_for_puzzle(value)}
    />
  }
}

view SavingAlert(saver: draft_saver) {
  problem = saver.problem else return

  <div class="alert warning row" role="alert">
    <p>{problem}</p>
    <button class="end" on.click={saver.overwrite_saved_version()}>"Save this version"</button>
    <button on.click={saver.load_saved_version()}>"Load the saved version"</button>
  </div>
}

view StrandedAlert(draft: open_draft) {
  <div class="alert warning row" role="alert">
    <p>"This draft has been published or deleted elsewhere."</p>
    <button
      class="end"
      disabled={not draft.saver.is_text_valid}
      on.click={await draft.keep_as_new_draft()}
    >
      "Keep as a new draft"
    </button>
    <button disabled={draft.stage is :keeping} on.click={router.replace("/workshop")}>
      "Discard"
    </button>
  </div>
}

view NoSuchDraft() {
  <div class="outside stack">
    <h1>"You have no such draft. It may have been published or deleted."</h1>
    <a href="/">"Go to the puzzles"</a>
  </div>
}

view Wording(edit title: Text, edit note: Text, ...section) {
  <section class="card stack" ...>
    <label>"Title" <input value={edit @title}/></label>
    if Title.of(@title) is none {
      <small class="danger" role="alert">"Enter a title of up to 60 characters."</small>
    }
    <label>"Note for players" <textarea value={edit @note}></textarea></label>
    if Note.of(@note) is none {
      <small class="danger" role="alert">"Keep the note to 300 characters."</small>
    }
  </section>
}
