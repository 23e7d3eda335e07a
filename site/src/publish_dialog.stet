// Asks a setter how long their puzzle should stay open, and publishes it.
import calls { Seen }
import router
import widgets/dialog
import ../../share/term { Term }
import ../../src/drafts { Design }
import ../../src/puzzles

pub view PublishDialog(draft_id: Text, design: Design, is_saved: Bool, on.close) {
  <dialog.Dialog aria-label="Publish this bench" on.close={on.close()}>
    <form
      on.submit={
        // allow(unchecked-edit): this is the tab's own copy, which no refresh changes.
        id = await Server.puzzles.publish(draft_id, Seen.of(design), form)
        router.replace("/puzzles/{id}")
      }
    >
      <h2>"Publish “{design.title}”?"</h2>
      <p>
        "The bench can't be changed after this. Your layout stays private until the puzzle closes."
      </p>
      <label>
        "Open for"
        <select name="open_for" value="week">
          for choice in Term.all { <option value={choice.name}>{choice.label}</option> }
        </select>
      </label>
      <footer>
        <button type="button" on.click={on.close()}>"Cancel"</button>
        <button class="primary" disabled={not is_saved}>"Publish now"</button>
      </footer>
    </form>
  </dialog.Dialog>
}
