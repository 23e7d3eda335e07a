// Scenes in which a setter has one draft open on two devices, or in two tabs.
import test_server
import test_tabs { BrowserTab, css }
import server/scenarios { TestClient, wait }
import ../share/outcome { detour }
import ./drafts { Design }
import ./helpers/benches {
  Work, Work, Work, click_if_offered, is_at_newest_draft, parts_on, place, setters_parts,
  start_building,
}
import ./helpers/networks { Network, mode_of }
import ./helpers/setters { add_drafts, designs_of, drafted, save_design, seen_draft, seen_version }
import ./helpers/users { joined }
import ./helpers/wording { changed_elsewhere, gone_elsewhere, no_such_draft, workshop_is_full }
import ./main { play }
import ./puzzles
import ./results

with scenarios, test_tabs

// Ann, and her draft "Detour" on her laptop and her phone.
fn on_two_devices() -> (TestClient, BrowserTab, BrowserTab) {
  ann = joined("ann")
  address: Text = "/workshop/{drafted(ann, detour)}"
  (laptop, phone) = (ann.open_tab(address), ann.open_tab(address, browser: "phone"))
  (ann, laptop, phone)
}

// The squares that have a part on them, in the setter's newest draft.
fn saved_squares(setter: TestClient) -> Text {
  designs_of(setter)[0].setup.layout.map(part => part.cell.label()).join(" ")
}

test "one device doesn't overwrite another's work until the setter says so" {
  play(() => {
    ann = joined("ann")
    laptop = ann.open_tab("/workshop")
    start_building(laptop)
    phone = ann.open_tab(laptop.address(), browser: "phone")
    place(laptop, "Mirror", "A1")
    place(phone, "Mirror", "B2")
    expect phone.is_visible(changed_elsewhere)

    wait(2s)
    (choice, kept) = each(("Save this version", "B2"), ("Load the saved version", "A1"))
    phone.click(choice)
    layout = ann.send(Server.drafts.list())[0].design.setup.layout
    expect layout.map(part => part.cell.label()) == [kept]
    expect phone.is_visible("{kept}: rising mirror") and not phone.is_visible(choice)
  })
}

test "Undo takes back the loading of another device's version, and saves over it" {
  play(() => {
    (ann, laptop, phone) = on_two_devices()
    (with_a4, with_e4) =
      (setters_parts + ["A4: rising mirror"], setters_parts + ["E4: rising mirror"])
    place(phone, "Mirror", "E4")
    place(laptop, "Mirror", "A4")
    wait(2s)
    laptop.click("Load the saved version")
    expect parts_on(laptop) == with_e4

    laptop.click("Undo")
    wait(2s)
    expect parts_on(laptop) == with_a4 and saved_squares(ann) == "B1 D1 B2 E2 A4"
    expect parts_on(phone) == with_e4 and phone.is_visible(changed_elsewhere)
  })
}

test "a setter who comes back from an outage is told of another device's work" {
  play(() => {
    ann = joined("ann")
    laptop = ann.open_tab("/workshop/{drafted(ann, detour)}")
    laptop.set_network(:offline)
    place(laptop, "Mirror", "A4")
    wait(1m)
    place(ann.open_tab(laptop.address(), browser: "phone"), "Mirror", "B4")
    laptop.set_network(:ok)
    wait(1m)
    expect laptop.is_visible(changed_elsewhere)
  })
}

test "a tab that's behind another device says so, and can catch up and publish" {
  play(() => {
    ann = joined("ann")
    laptop = ann.open_tab("/workshop/{drafted(ann, detour)}")
    ann.open_tab(laptop.address(), browser: "phone").type("Title", "Renamed")
    wait(5s)
    expect laptop.is_visible(changed_elsewhere)
      and not laptop.has_text(css("hgroup"), "Draft saved.")
    for target in ["Load the saved version", "Publish", "Publish now"] { laptop.click(target) }
    expect laptop.texts(css("h1")) == ["Renamed"] and laptop.is_visible("Your puzzle is open")
  })
}

test "another device's change stops a deletion" {
  play(() => {
    ann = joined("ann")
    laptop = ann.open_tab("/workshop/{drafted(ann, detour)}")
    laptop.set_network(:offline)
    place(ann.open_tab(laptop.address(), browser: "phone"), "Mirror", "B4")
    laptop.set_network(:ok)
    wait(each(0s, 1m))
    if each(false, true) { place(laptop, "Obstacle", "A4") }
    for target in ["Delete draft", "Delete"] { laptop.click(target) }
    wait(10s)
    expect laptop.screen().contains(changed_elsewhere)
    layout = ann.send(Server.drafts.list())[0].design.setup.layout
    expect layout.any(part => part.cell.label() == "B4")
  })
}

test "a reloaded page is another tab, so a save that arrives after it has loaded is told of" {
  play(() => {
    ann = joined("ann")
    tab = ann.open_tab("/workshop/{drafted(ann, detour)}")
    tab.set_network(:late_request(5s), only: "/_calls/drafts/save")
    place(tab, "Mirror", "A4")
    tab.set_allowed(:dialogs, true)
    tab.reload()
    expect tab.is_visible("A4: empty")
    wait(10s)
    expect tab.is_visible(changed_elsewhere)
    tab.click("Load the saved version")
    expect tab.is_visible("A4: rising mirror")
  })
}

test "a change that undoes a save whose reply was lost isn't overwritten unasked" {
  play(() => {
    (ann, laptop, phone) = on_two_devices()
    laptop.set_network(:lost_reply(test_server.every_time), only: "drafts/save")
    place(laptop, "Mirror", "A4")
    wait(50s)
    laptop.set_network(:ok)
    expect saved_squares(ann) == "B1 D1 B2 E2 A4"

    phone_erases = each(false, true)
    if phone_erases {
      phone.click("Load the saved version")
      place(phone, "Erase", "A4")
    }

    place(laptop, "Mirror", "C4")
    wait(2s)
    expect laptop.is_visible(changed_elsewhere) == phone_erases
    if phone_erases {
      expect saved_squares(ann) == "B1 D1 B2 E2"
      laptop.click("Save this version")
    }

    expect saved_squares(ann) == "B1 D1 B2 E2 A4 C4"
    expect laptop.has_text(css("hgroup"), "Draft saved.")
  })
}

test "a tab with nothing unsaved doesn't mind a change elsewhere that has been taken back" {
  play(() => {
    (ann, laptop, phone) = on_two_devices()
    place(phone, "Mirror", "E4")
    phone.click("Undo")
    wait(2s)
    expect laptop.has_text(css("hgroup"), "Draft saved.")
    always(() => not laptop.is_visible(changed_elsewhere), () => place(laptop, "Mirror", "A4"))
    expect saved_squares(ann) == "B1 D1 B2 E2 A4"
  })
}

test "work done offline can be kept as a new draft, after another device has published the old one" {
  play(() => {
    (ann, laptop, phone) = on_two_devices()
    bench = designs_of(ann)[0].setup.bench
    laptop.set_network(:offline)
    place(laptop, "Mirror", "A4 B4 C4")
    laptop.type("Note for players", "Hello")
    wait(3m)
    for target in ["Publish", "Publish now"] { phone.click(target) }
    laptop.set_network(:ok)
    wait(20s)
    all_seven = setters_parts + ["A4: rising mirror", "B4: rising mirror", "C4: rising mirror"]
    expect laptop.is_visible(gone_elsewhere)
    expect parts_on(laptop) == all_seven and laptop.value("Note for players") == "Hello"

    laptop.click("Keep as a new draft")
    expect is_at_newest_draft(laptop, ann) and laptop.has_text(css("hgroup"), "Draft saved.")
    expect parts_on(laptop) == all_seven and laptop.texts(css("[role=alert]")).join("") == ""
    expect designs_of(ann).map(it => (it.title, it.note, it.setup.bench))
      == [("Detour", "Hello", bench)]
    expect saved_squares(ann) == "B1 D1 B2 E2 A4 B4 C4"

    published = copy ann.send(Server.puzzles.open(none)).postings[0]
    expect published.note == "" and ann.send(Server.results.of(published.id)).solution?.size == 4
  })
}

test "work that clashed with another device's outlasts its deletion, until it's discarded" {
  play(() => {
    (ann, laptop, phone) = on_two_devices()
    (address, idle) = (laptop.address(), ann.open_tab(laptop.address()))
    place(phone, "Mirror", "E4")
    place(laptop, "Mirror", "A4")
    expect laptop.is_visible("Save this version")
    for target in ["Delete draft", "Delete"] { phone.click(target) }
    wait(2s)
    expect laptop.is_visible(gone_elsewhere) and laptop.is_visible("A4: rising mirror")
    expect idle.is_visible(no_such_draft) and not idle.is_visible(gone_elsewhere)
    idle.reload()
    expect idle.is_visible(no_such_draft) and idle.browser_messages().is_empty()

    laptop.click("Learn")
    expect laptop.browser_messages() == ["Your changes aren't saved yet. Leave anyway?"]
    expect laptop.address() == address

    others = each(0, 50)
    add_drafts(ann, others)
    if others == 50 {
      laptop.click("Keep as a new draft")
      expect laptop.is_visible(workshop_is_full) and laptop.is_visible("A4: rising mirror")
    }

    laptop.click("Discard")
    expect laptop.address() == "/workshop" and laptop.browser_messages().size == 1
    expect designs_of(ann).size == others
  })
}

test "work whose draft has gone stays through Undo, and is kept whole and once" {
  play(() => {
    (ann, laptop, phone) = on_two_devices()
    laptop.set_network(:offline)
    place(laptop, "Mirror", "A4")
    for target in ["Delete draft", "Delete"] { phone.click(target) }
    laptop.set_network(:ok)
    wait(20s)
    for target in ["Undo", "Redo"] { laptop.click(target) }
    laptop.paste("Note for players", "x".repeat(301))
    expect laptop.is_disabled("Keep as a new draft")
    laptop.paste("Title", "!")
    laptop.type("Note for players", "Hi")

    shown = Work.shown_in(laptop)
    laptop.set_network(each(:late_request(1s), :lost_reply(1)))
    laptop.click("Keep as a new draft")
    laptop.press("ctrl+z")
    expect Work.shown_in(laptop) == shown and laptop.count(css("[inert] .squares")) == 1
    wait(10s)
    expect is_at_newest_draft(laptop, ann) and designs_of(ann).size == 1
    expect Work.shown_in(laptop) == shown
  })
}

test "work is kept once, though every reply to the first try is lost" {
  play(() => {
    (ann, laptop, phone) = on_two_devices()
    all_five = setters_parts + ["A4: rising mirror"]
    laptop.set_network(:offline)
    place(laptop, "Mirror", "A4")
    for target in ["Delete draft", "Delete"] { phone.click(target) }
    laptop.set_network(:ok)
    wait(20s)
    laptop.set_network(:lost_reply(test_server.every_time))
    laptop.click("Keep as a new draft")
    wait(2m)
    expect parts_on(laptop) == all_five and laptop.is_enabled("Keep as a new draft")

    laptop.set_network(:ok)
    laptop.click("Keep as a new draft")
    wait(2s)
    expect designs_of(ann).size == 1 and saved_squares(ann) == "B1 D1 B2 E2 A4"
    expect is_at_newest_draft(laptop, ann) and laptop.has_text(css("hgroup"), "Draft saved.")
    expect parts_on(laptop) == all_five
  })
}

test "text that couldn't be saved counts as unsaved work" {
  play(() => {
    (_, laptop, phone) = on_two_devices()
    laptop.paste("Note for players", "x".repeat(301))
    for target in ["Delete draft", "Delete"] { phone.click(target) }
    wait(2s)
    expect laptop.is_visible(gone_elsewhere) and laptop.value("Note for players").size == 301
  })
}

test "a tab that publishes or deletes its own draft never says that it has gone" {
  play(() => {
    (ann, laptop, _) = on_two_devices()
    is_publishing = each(false, true)
    if not is_publishing { laptop.paste("Note for players", "x".repeat(301)) }
    laptop.set_network(each(:ok, :late_reply(3s), :lost_reply(1)))
    steps: [Str] = if is_publishing {
      ["Publish", "Publish now"]
    } else {
      ["Delete draft", "Delete"]
    }

    always(
      () => not laptop.screen().contains("published or deleted"),
      () => {
        for target in steps { laptop.click(target) }
        wait(5s)
      },
    )

    expect designs_of(ann).is_empty() and not laptop.address().starts_with("/workshop/")
  })
}

test "a deletion whose replies are all lost isn't blamed on another device" {
  play(() => {
    (ann, laptop, _) = on_two_devices()
    laptop.paste("Note for players", "x".repeat(301))
    laptop.set_network(:lost_reply(test_server.every_time))
    for target in ["Delete draft", "Delete"] { laptop.click(target) }
    wait(1m)
    expect designs_of(ann).is_empty() and laptop.address() == "/workshop"
  })
}

// ## Drawn runs
// In each turn the laptop changes the draft over some network, and then the phone may change it
// too.

type Change = click_square | write_note | undo
type Elsewhere = nothing | retitle | go_back(versions: Back)
type Back = Int where 1 <= it <= 2
type Answer = ignore | save_this_version | load_saved_version
data Turn { network: Network, change: Change, elsewhere: Elsewhere, answer: Answer }

fn change_over(laptop: BrowserTab, network: Network, change: Change) {
  laptop.set_network(mode_of(network), optional: true)
  match change {
    :click_square => place(laptop, "Mirror", "A4")
    :write_note => laptop.paste("Note for players", "Hi")
    :undo => if laptop.is_enabled("Undo") { laptop.click("Undo") }
  }
}

// By then a save has either worked or been given up.
const settling = 50s

// `history` is each design that the server has had, oldest first.
fn change_elsewhere(setter: TestClient, id: Str, elsewhere: Elsewhere, history: [Design]) {
  latest = history[history.size - 1]
  design = match elsewhere {
    :nothing => return
    :retitle => Design { ..latest, title: "Version {history.size}" }
    :go_back(versions) => history[max(0, history.size - 1 - versions)]
  }

  if design != latest { save_design(setter, id, design) }
}

fn note_change(edit history: List<Design>, setter: TestClient) {
  saved = designs_of(setter)[0]
  if history.last() != saved { history.push(saved) }
}

test "a change made elsewhere stays until the setter chooses a version" (
  turns: [Turn; 3],
  ends_by_deleting: Bool,
) {
  set_time_limit(5m)
  play(() => {
    ann = joined("ann")
    id = drafted(ann, detour)
    laptop = ann.open_tab("/workshop/{id}")
    var history = designs_of(ann)

    // The last design that the laptop wrote or was told of. Any other is the phone's work.
    var known = designs_of(ann)
    for turn in turns {
      before = designs_of(ann)
      change_over(laptop, turn.network, turn.change)
      wait(settling)
      if before == known { known = designs_of(ann) } else { expect designs_of(ann) == before }

      note_change(edit history, ann)
      change_elsewhere(ann, id, turn.elsewhere, history)
      note_change(edit history, ann)
      laptop.set_network(:ok)
      wait(20s)
      if designs_of(ann) != known { expect laptop.is_visible(changed_elsewhere) }

      match turn.answer {
        :ignore => continue
        :save_this_version => click_if_offered(laptop, "Save this version")
        :load_saved_version => click_if_offered(laptop, "Load the saved version")
      }

      wait(2s)
      expect laptop.has_text(css("hgroup"), "Draft saved.")
      known = designs_of(ann)
      note_change(edit history, ann)
    }

    last = designs_of(ann)
    if ends_by_deleting {
      for target in ["Delete draft", "Delete"] { laptop.click(target) }
    } else {
      place(laptop, "Mirror", "C4")
    }

    wait(2s)
    if last != known { expect designs_of(ann) == last }
  })
}

test "however a draft goes, work that the server never had stays on the screen and can be kept" (
  changes: [(Network, Change); 2],
  phone_goes_first: Bool,
  is_hurried: Bool,
  is_published: Bool,
) {
  set_time_limit(5m)
  play(() => {
    ann = joined("ann")
    id = drafted(ann, detour)
    laptop = ann.open_tab("/workshop/{id}")
    var history = designs_of(ann)
    if phone_goes_first { change_elsewhere(ann, id, :retitle, history) }
    for (network, change) in changes {
      wait(settling)
      note_change(edit history, ann)
      change_over(laptop, network, change)
    }

    if not is_hurried { wait(settling) }
    note_change(edit history, ann)
    (work, is_saved) = (Work.shown_in(laptop), laptop.has_text(css("hgroup"), "Draft saved."))
    if is_published {
      _ = ann.send(Server.puzzles.publish(id, seen_draft(ann, id), :hour))
    } else {
      ann.send(Server.drafts.delete(id, seen_version(ann, id)))
    }

    laptop.set_network(:ok)
    wait(settling)
    is_offered = laptop.is_visible(gone_elsewhere)
    expect is_offered or history.any(design => Work.of(design) == work)
    expect if is_offered { not is_saved } else { laptop.has_text(css("h1"), no_such_draft) }
    if is_offered {
      expect Work.shown_in(laptop) == work
      laptop.click("Keep as a new draft")
      expect designs_of(ann).map(Work.of) == [work]
    }
  })
}
