// Scenes in which a setter has one draft open on two devices.
import test_server
import test_tabs { BrowserTab, css }
import server/scenarios { TestClient, wait }
import ../share/outcome { detour }
import ./account { joined }
import ./copying { designs_of }
import ./drafts { Design, drafted, save_design }
import ./main { play }
import ./saving { Line, click_if_offered, mode_of }
import ./workshop { changed_elsewhere, place }

with scenarios, test_tabs

// Ann, and her draft "Detour" on her laptop and her phone.
fn on_two_devices() -> (TestClient, BrowserTab, BrowserTab) {
  ann = joined("ann")
  address: Text = "/workshop/{drafted(ann, detour)}"
  (laptop, phone) = (ann.open_tab(address), ann.open_tab(address, browser: "phone"))
  (ann, laptop, phone)
}

// The squares that have a part on them, in the setter's newest draft.
fn saved_squares(setter: TestClient) -> Text {
  designs_of(setter)[0].setup.layout.map(part => part.cell.label()).join(" ")
}

test "a change that undoes a save whose reply was lost isn't overwritten unasked" {
  play(() => {
    (ann, laptop, phone) = on_two_devices()
    laptop.set_network(:lost_reply(test_server.every_time), only: "drafts/save")
    place(laptop, "Mirror", "A4")
    wait(50s)
    laptop.set_network(:ok)
    expect saved_squares(ann) == "B1 D1 B2 E2 A4"

    phone_erases = each(false, true)
    if phone_erases {
      phone.click("Load the saved version")
      place(phone, "Erase", "A4")
    }

    place(laptop, "Mirror", "C4")
    wait(2s)
    expect laptop.is_visible(changed_elsewhere) == phone_erases
    if phone_erases {
      expect saved_squares(ann) == "B1 D1 B2 E2"
      laptop.click("Save this version")
    }

    expect saved_squares(ann) == "B1 D1 B2 E2 A4 C4"
    expect laptop.has_text(css("hgroup"), "Draft saved.")
  })
}

test "a tab with nothing unsaved doesn't mind a change elsewhere that has been taken back" {
  play(() => {
    (ann, laptop, phone) = on_two_devices()
    place(phone, "Mirror", "E4")
    phone.click("Undo")
    wait(2s)
    expect laptop.has_text(css("hgroup"), "Draft saved.")
    always(() => not laptop.is_visible(changed_elsewhere), () => place(laptop, "Mirror", "A4"))
    expect saved_squares(ann) == "B1 D1 B2 E2 A4"
  })
}

// ## Drawn runs
// In each turn the laptop changes the draft over some line, and then the phone may change it too.

type Change = click_square | write_note | undo
type Elsewhere = nothing | retitle | go_back(versions: Back)
type Back = Int where 1 <= it <= 2
type Answer = ignore | save_this_version | load_saved_version
data Turn { line: Line, change: Change, elsewhere: Elsewhere, answer: Answer }

fn change_over(laptop: BrowserTab, line: Line, change: Change) {
  laptop.set_network(mode_of(line), optional: true)
  match change {
    :click_square => place(laptop, "Mirror", "A4")
    :write_note => laptop.paste("Note for players", "Hi")
    :undo => if laptop.is_enabled("Undo") { laptop.click("Undo") }
  }

  wait(50s)  // By now its save has either worked or been given up.
}

// `history` is each design that the server has had, oldest first.
fn change_elsewhere(setter: TestClient, id: Str, elsewhere: Elsewhere, history: [Design]) {
  latest = history[history.size - 1]
  design = match elsewhere {
    :nothing => return
    :retitle => Design { ..latest, title: "Version {history.size}" }
    :go_back(versions) => history[max(0, history.size - 1 - versions)]
  }

  if design != latest { save_design(setter, id, design) }
}

fn note_change(edit history: List<Design>, setter: TestClient) {
  saved = designs_of(setter)[0]
  if history.last() != saved { history.push(saved) }
}

test "a change made elsewhere stays until the setter chooses a version" (
  turns: [Turn; 3],
  ends_by_deleting: Bool,
) {
  set_time_limit(5m)
  play(() => {
    ann = joined("ann")
    id = drafted(ann, detour)
    laptop = ann.open_tab("/workshop/{id}")
    var history = designs_of(ann)

    // The last design that the laptop wrote or was told of. Any other is the phone's work.
    var known = designs_of(ann)
    for turn in turns {
      before = designs_of(ann)
      change_over(laptop, turn.line, turn.change)
      if before == known { known = designs_of(ann) } else { expect designs_of(ann) == before }

      note_change(edit history, ann)
      change_elsewhere(ann, id, turn.elsewhere, history)
      note_change(edit history, ann)
      laptop.set_network(:ok)
      wait(20s)
      if designs_of(ann) != known { expect laptop.is_visible(changed_elsewhere) }

      match turn.answer {
        :ignore => continue
        :save_this_version => click_if_offered(laptop, "Save this version")
        :load_saved_version => click_if_offered(laptop, "Load the saved version")
      }

      wait(2s)
      expect laptop.has_text(css("hgroup"), "Draft saved.")
      known = designs_of(ann)
      note_change(edit history, ann)
    }

    last = designs_of(ann)
    if ends_by_deleting {
      for target in ["Delete draft", "Delete"] { laptop.click(target) }
    } else {
      place(laptop, "Mirror", "C4")
    }

    wait(2s)
    if last != known { expect designs_of(ann) == last }
  })
}
