// What becomes of a draft that a tab has open, until it's published or deleted, here or elsewhere.
import router
import ../../src/drafts { Design, Version }
import ./draft_saver { ShownDraft, draft_saver }

pub type Stage =
  | catching_up  // The setter has come back before their last visit's saves have ended.
  | editing      // Each change is saved as it's made.
  | removing     // This tab is deleting it or has published it, and the next screen hasn't come.
  | gone         // It went elsewhere, and this tab had nothing unsaved.
  | stranded     // It went elsewhere, and this tab's work stays until it's kept or discarded.
  | keeping      // That work is being saved as a new draft.

// The parameters are those of `draft_saver`.
pub helper open_draft(
  id: Text,
  first: Version,
  on_server: fn() -> Version?,
  on_screen: fn() -> ShownDraft,
  on.load: Design,
) {
  pub var stage: Stage = if is_being_saved(id) { :catching_up } else { :editing }

  pub live saver =
    draft_saver(id, first, on_server, on_screen, () => @stage is :removing, on.load: on.load(value))

  pub live is_stranded = @stage is :stranded | :keeping

  task catch_up {
    run while @stage is :catching_up

    await until not is_being_saved(id)
    @saver.load_saved_version()
    @stage = :editing
  }

  // This is decided once, so stranded work stays even if the setter goes on to undo it.
  task notice_removal_elsewhere {
    run while @saver.is_gone and @stage is :catching_up | :editing

    @stage = if @saver.has_unsaved_work { :stranded } else { :gone }
  }

  // This asks even while a save is on its way, since that may yet fail.
  task guard_unsaved_work {
    run while @saver.has_unsaved_work or @is_stranded

    await router.ask_before_leaving("Your changes aren't saved yet. Leave anyway?")
  }

  pub fn delete() {
    before = @stage
    @stage = :removing
    await @saver.delete() catch error {
      // Its reply was lost, and it seems to have worked.
      if error.kind is :uncertain and @saver.is_gone { return router.replace("/workshop") }
      @stage = before
      @saver.save()  // Changes were held back meanwhile.
      fail error
    }

    router.replace("/workshop")
  }

  pub fn leave_for_puzzle(puzzle_id: Text) {
    @stage = :removing
    router.replace("/puzzles/{puzzle_id}")
  }

  pub fn keep_as_new_draft() {
    @stage = :keeping
    new_id = await Server.drafts.keep(@saver.design) catch error {
      @stage = :stranded
      fail error
    }

    router.replace("/workshop/{new_id}")
  }
}

// Saves go on after a setter has left the screen.
fn is_being_saved(id: Str) -> Bool { Server.drafts.save.pending_for(id) is not none }
