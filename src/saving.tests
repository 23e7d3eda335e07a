// Whatever a setter and the network do, the workshop tells the truth about what's saved.
import test_tabs { BrowserTab, css }
import server/scenarios { wait }
import ../share/grid { Cell }
import ../share/outcome { detour }
import ../share/parts
import ./account { joined }
import ./drafts { Design, drafted }
import ./main { play }
import ./workshop { place }

with scenarios, test_tabs

type Step =
  | click_square
  | retitle
  | blank_title
  | write_note
  | write_long_note
  | lose_network
  | regain_network
  | save_this_version
  | load_saved_version

fn take_step(tab: BrowserTab, step: Step) {
  match step {
    :click_square => place(tab, "Mirror", "A4")
    :retitle => tab.type("Title", "B")
    :blank_title => tab.type("Title", " ")
    :write_note => tab.type("Note for players", "Hi")
    :write_long_note => tab.paste("Note for players", "x".repeat(301))
    :lose_network => tab.set_network(:offline)
    :regain_network => tab.set_network(:ok)
    :save_this_version => click_if_offered(tab, "Save this version")
    :load_saved_version => click_if_offered(tab, "Load the saved version")
  }

  wait(40s)  // By now a save has either worked or been given up.
}

fn click_if_offered(tab: BrowserTab, button: Str) {
  if tab.is_visible(button) { tab.click(button) }
}

// The steps put mirrors only in the detour's bottom row, where no light goes.
fn shows(tab: BrowserTab, design: Design) -> Bool {
  for column in 0..design.setup.bench.width {
    cell = Cell(column, 3)
    mirror = parts.part_at(design.setup.layout, cell).map(it => Text("{it.slant.name} mirror"))
    if not tab.is_visible("{cell.label()}: {mirror else "empty"}") { return false }
  }

  tab.value("Title") == design.title and tab.value("Note for players") == design.note
}

test "a draft is called saved, and can be published, just when the server has what's shown" (
  steps: [Step; 6],
) {
  set_time_limit(5m)
  play(() => {
    ann = joined("ann")
    id = drafted(ann, detour)
    tab = ann.open_tab("/workshop/{id}")
    for step in steps {
      take_step(tab, step)
      is_stored = shows(tab, ann.send(Server.drafts.one(id)))
      expect tab.has_text(css("hgroup"), "Draft saved.") == is_stored
      expect can_publish(tab) == is_stored
    }
  })
}

fn can_publish(tab: BrowserTab) -> Bool {
  if tab.is_disabled("Publish") { return false }
  tab.click("Publish")
  is_offered = tab.is_enabled("Publish now")
  tab.click("Cancel")
  is_offered
}
