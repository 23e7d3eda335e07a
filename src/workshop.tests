// Scenes in which a setter builds a bench in one tab. devices.tests has those with two.
import test_server
import test_tabs { css }
import server/scenarios { TestClient, becomes_true, wait }
import ../share/outcome { detour }
import ./drafts
import ./helpers/benches { Work, parts_on, place, start_building }
import ./helpers/setters { designs_of, drafted }
import ./helpers/users { joined }
import ./helpers/wording { changed_elsewhere }
import ./main { play }

with scenarios, test_tabs

test "what a setter builds is still there after a reload" {
  play(() => {
    tab = joined("ann").open_tab("/workshop")
    start_building(tab)
    place(tab, "Obstacle", "C2")
    place(tab, "Laser", "B1 B1")
    place(tab, "Splitter", "B3 B3 D3")
    tab.click("More rows")
    tab.click("More ticks per delay block")
    tab.type("Note for players", "Mind the gap.")
    tab.reload()
    for square in ["C2: obstacle", "B1: laser, aimed south", "B3: falling splitter", "I8: empty"] {
      expect tab.is_visible(square)
    }

    expect tab.texts(css("output")) == ["2", "3", "9", "8", "4", "2", "1"]
    expect tab.texts(css(".spare")) == ["4 left", "0 left", "1 left"]
    expect tab.value("Note for players") == "Mind the gap."
  })
}

test "a setter solves the bench that a draft starts with, publishes it, and practices on it" {
  play(() => {
    out_of_step = "The first piece arrived on tick 7, and the last on tick 9."
    solved = "2 pieces arrived on tick 9, each with 1/2 of the pulse."
    tab = joined("ann").open_tab("/workshop")
    start_building(tab)
    place(tab, "Splitter", "F4 F4")
    place(tab, "Mirror", "F5 F5 H5")
    expect tab.is_visible(out_of_step)
    place(tab, "Delay", "G4")
    expect tab.is_visible(solved)

    for target in ["Publish", "Publish now"] { tab.click(target) }
    expect tab.is_visible("Your puzzle is open") and tab.texts(css(".report h2")) == ["Your layout"]
    place(tab, "Erase", "G4")
    expect tab.texts(css(".report h2")) == ["Practice"] and tab.is_visible(out_of_step)
    tab.click("Show the setter's layout")
    expect parts_on(tab)
      == ["F4: falling splitter", "G4: delay block", "F5: falling mirror", "H5: rising mirror"]
    expect tab.is_visible(solved)
  })
}

// The saved draft's width, and how many parts and obstacles it has.
fn saved_counts(setter: TestClient) -> (Int, Int, Int) {
  setup = designs_of(setter)[0].setup
  (setup.bench.width, setup.layout.size, setup.bench.obstacles.size)
}

test "a smaller bench drops what no longer fits, and only Undo brings it back" {
  play(() => {
    ann = joined("ann")
    tab = ann.open_tab("/workshop/{drafted(ann, detour)}")
    tab.click("More columns")
    place(tab, "Mirror", "F4")
    place(tab, "Obstacle", "F3")
    tab.click("Fewer columns")
    expect saved_counts(ann) == (5, 4, 1)
    tab.click("More columns")
    expect tab.is_visible("F3: empty") and tab.is_visible("F4: empty")

    for _ in 0..2 { tab.click("Undo") }
    expect tab.is_visible("F3: obstacle") and tab.is_visible("F4: rising mirror")
    expect saved_counts(ann) == (6, 5, 2)
  })
}

test "a bench can be built with the keyboard, and a step undone" {
  play(() => {
    tab = joined("ann").open_tab("/workshop")
    start_building(tab)
    tab.press("d")
    tab.focus("A1: empty")
    for key in ["right", "down", "enter"] { tab.press(key) }
    expect tab.is_visible("B2: delay block")
    tab.press("ctrl+z")
    expect tab.is_visible("B2: empty")
    tab.click("Redo")
    tab.drag("B2: delay block", "E5: empty")
    expect tab.is_visible("B2: empty") and tab.is_visible("E5: delay block")
  })
}

test "changes are all saved, though the network is slow and the setter has moved on" {
  play(() => {
    ann = joined("ann")
    tab = ann.open_tab("/workshop")
    start_building(tab)
    tab.set_network(each(:late_request(3s), :lost_reply(1)))
    place(tab, "Mirror", "A1 B1 C1")
    tab.set_allowed(:dialogs, true)
    tab.click("Puzzles")
    wait(1m)
    expect tab.address() == "/"
    expect ann.send(Server.drafts.list())[0].design.setup.layout.size == 3
  })
}

test "a setter who leaves and comes back while their changes are on their way finds them all" {
  play(() => {
    ann = joined("ann")
    tab = ann.open_tab("/workshop/{drafted(ann, detour)}")
    tab.set_network(each(:late_reply(3s), :late_request(3s), :lost_reply(1)))
    place(tab, "Mirror", "A4 B4")
    tab.set_allowed(:dialogs, true)
    tab.click("Learn")
    tab.back()
    wait(10s)
    expect not tab.is_visible(changed_elsewhere) and tab.has_text(css("hgroup"), "Draft saved.")
    expect tab.is_visible("A4: rising mirror") and tab.is_visible("B4: rising mirror")
  })
}

test "a setter who is back before their last save has ended waits for it, with no editor" {
  play(() => {
    ann = joined("ann")
    tab = ann.open_tab("/workshop/{drafted(ann, detour)}")
    tab.set_allowed(:dialogs, true)
    tab.set_network(:lost_reply(test_server.every_time))
    place(tab, "Mirror", "A4 A4")  // The second click's save waits behind the first.
    tab.click("Learn")
    tab.back()
    expect becomes_true(2m, () => tab.is_visible("Saving your last changes…"))
    expect tab.count(css(".squares")) == 0
    tab.set_network(:ok)
    wait(1m)
    expect tab.has_text(css("hgroup"), "Draft saved.")
    expect Work.shown_in(tab) == Work.of(designs_of(ann)[0])
  })
}

test "a setter deletes a draft" {
  play(() => {
    tab = joined("ann").open_tab("/workshop")
    start_building(tab)
    tab.click("Delete draft")
    tab.click("Delete")
    expect tab.is_visible("You have no drafts. Give a bench a title to begin.")
  })
}

test "a setter deletes a draft while their last change is still on its way" {
  play(() => {
    ann = joined("ann")
    tab = ann.open_tab("/workshop")
    start_building(tab)
    tab.set_network(each(:late_reply(3s), :late_request(3s), :lost_reply(1)))
    place(tab, "Obstacle", "C2")
    for target in ["Delete draft", "Delete"] { tab.click(target) }
    wait(10s)
    expect tab.is_visible("You have no drafts. Give a bench a title to begin.")
    expect not tab.screen().contains(changed_elsewhere)
      and tab.texts(css("[role=alert]")).join("") == ""
    expect ann.send(Server.drafts.list()).is_empty()
  })
}

test "a blank title or a long note is explained, and doesn't stop other changes" {
  play(() => {
    ann = joined("ann")
    tab = ann.open_tab("/workshop")
    start_building(tab)
    tab.type("Title", " ")
    tab.type("Note for players", "x".repeat(301))
    place(tab, "Mirror", "A1")
    expect tab.has_text(css("body"), "Enter a title of up to 60 characters.")
    expect tab.is_visible("Keep the note to 300 characters.")
    expect tab.value("Note for players").size == 301
    design = ann.send(Server.drafts.list())[0].design
    expect design.title == "Detour" and design.setup.layout.size == 1
  })
}

test "a bench can't be published while its note is too long to be saved" {
  play(() => {
    ann = joined("ann")
    tab = ann.open_tab("/workshop/{drafted(ann, detour)}")
    tab.paste("Note for players", "x".repeat(301))
    expect tab.has_text(css("hgroup"), "Not saved yet.") and tab.is_disabled("Publish")

    tab.type("Note for players", "Mind the gap.")
    for target in ["Publish", "Publish now"] { tab.click(target) }
    expect tab.texts(css("blockquote")) == ["Mind the gap."]
  })
}

test "after an outage, the setter is told that their work isn't saved, and can save it" {
  play(() => {
    ann = joined("ann")
    tab = ann.open_tab("/workshop")
    start_building(tab)
    tab.set_network(:offline)
    place(tab, "Mirror", "A1")
    wait(1m)
    expect tab.has_text(css("hgroup"), "Not saved yet.")
    tab.set_network(:ok)
    tab.click("Save this version")
    expect tab.has_text(css("hgroup"), "Draft saved.")
    expect ann.send(Server.drafts.list())[0].design.setup.layout.size == 1
  })
}

test "loading the saved version undoes a change whose save is still on its way" {
  play(() => {
    ann = joined("ann")
    tab = ann.open_tab("/workshop/{drafted(ann, detour)}")
    tab.set_network(:offline)
    tab.type("Note for players", "Hi")
    wait(40s)  // The first letter's save has failed, and the second's is being tried.
    tab.click("Load the saved version")
    if each(false, true) { tab.set_network(:ok) }
    wait(1m)
    expect ann.send(Server.drafts.list())[0].design.note == ""
    expect tab.has_text(css("hgroup"), "Draft saved.") and tab.is_enabled("Publish")
  })
}

test "a setter is asked before they leave work that couldn't be saved" {
  play(() => {
    ann = joined("ann")
    address: Text = "/workshop/{drafted(ann, detour)}"
    tab = ann.open_tab(address)
    tab.set_network(:offline)
    place(tab, "Mirror", "A4")
    has_failed = each(false, true)
    if has_failed {
      wait(1m)
      tab.set_network(:ok)
      wait(1m)
    }

    agrees = each(false, true)
    tab.set_allowed(:dialogs, agrees)
    tab.click("Puzzles")
    wait(1m)
    expect tab.address() == if agrees { "/" } else { address }
    expect tab.is_visible("A4: rising mirror") == not agrees
  })
}

test "clicking about at random never breaks the editor" {
  set_time_limit(120s)
  play(() => {
    tab = joined("ann").open_tab("/workshop")
    start_building(tab)
    tab.run_random_steps(60)
  })
}
