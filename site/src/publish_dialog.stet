// Asks a setter how long their puzzle should stay open, and publishes it.
import calls { Seen }
import widgets/dialog
import ../../share/direction { isolated }
import ../../share/parts { Kind, Setup }
import ../../share/term { Term }
import ../../src/drafts { Design }
import ../../src/puzzles
import ./dials

pub view PublishDialog(draft_id: Text, design: Design, is_saved: Bool, on.close, on.publish: Text) {
  <dialog.Dialog aria-label="Publish this bench" on.close={on.close()}>
    <form
      on.submit={
        // allow(unchecked-edit): this is the tab's own copy, which no refresh changes.
        id = await Server.puzzles.publish(draft_id, Seen.of(design), form)
        await on.publish(id)
      }
    >
      <h2>"Publish “{isolated(design.title)}”?"</h2>
      <p>
        "The bench can't be changed after this. Your layout stays private until the puzzle closes."
      </p>
      <SupplyWarning setup={design.setup}/>
      <label>
        "Open for"
        <select name="open_for" value="week">
          for choice in Term.all { <option value={choice.name}>{choice.label}</option> }
        </select>
      </label>
      <footer>
        <button type="button" on.click={on.close()}>"Cancel"</button>
        <button class="primary" disabled={not is_saved}>"Publish now"</button>
      </footer>
    </form>
  </dialog.Dialog>
}

// A supply with none to spare is the count of that part in the setter's own layout.
view SupplyWarning(setup: Setup) {
  used_up = Kind.all.filter(kind => {
    used = parts.used(setup.layout, kind)
    used > 0 and used == parts.supplied(setup.bench.stock, kind)
  })

  if used_up.is_empty() { return }

  lacking = used_up.map(kind => Text("no spare {kind.noun}s")).join(" and ")
  can_grow = used_up.filter(it => parts.supplied(setup.bench.stock, it) < dials.for_stock(it).most)

  <p class="alert warning">
    "Your layout leaves {lacking}. Players can see the supply, so it gives away how many you used."
    if can_grow == used_up {
      " Adding spares hides the count."
    } else if not can_grow.is_empty() {
      " Adding spare {can_grow.map(kind => Text("{kind.noun}s")).join(" and ")} hides their count."
    }
  </p>
}
