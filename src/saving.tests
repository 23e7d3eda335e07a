// Whatever a setter and the network do, the workshop tells the truth about what's saved.
import test_tabs { BrowserTab, css }
import server/scenarios { TestClient, wait }
import ../share/outcome { detour }
import ../share/parts { Setup }
import ./drafts { Design }
import ./helpers/benches { Work, Work, Work, click_if_offered, place }
import ./helpers/networks { Network, mode_of }
import ./helpers/players { stray }
import ./helpers/setters { drafted, save_design, seen_draft }
import ./helpers/users { joined }
import ./helpers/wording { changed_elsewhere }
import ./main { play }
import ./puzzles

with scenarios, test_tabs

type Step =
  | click_square
  | retitle
  | blank_title
  | write_note
  | write_long_note
  | lose_network
  | regain_network
  | save_this_version
  | load_saved_version
  | edit_elsewhere
  | leave_and_return

fn take_step(setter: TestClient, id: Str, tab: BrowserTab, step: Step) {
  match step {
    :click_square => place(tab, "Mirror", "A4")
    :retitle => tab.type("Title", "B")
    :blank_title => tab.type("Title", " ")
    :write_note => tab.type("Note for players", "Hi")
    :write_long_note => tab.paste("Note for players", "x".repeat(301))
    :lose_network => tab.set_network(:offline)
    :regain_network => tab.set_network(:ok)
    :save_this_version => click_if_offered(tab, "Save this version")
    :load_saved_version => click_if_offered(tab, "Load the saved version")
    :edit_elsewhere => add_phones_mirror(setter, id)
    :leave_and_return => leave_and_return(tab, id)
  }

  wait(40s)  // By now a save has either worked or been given up.
}

// The tab says no if it's asked. So either the setter stays, or what they left has been saved.
fn leave_and_return(tab: BrowserTab, id: Str) {
  left = own_work(tab)
  tab.set_network(:ok)
  tab.click("Learn")
  wait(5s)
  if tab.address() == "/learn" { tab.visit("/workshop/{id}") }
  expect own_work(tab) == left
}

// This leaves out the phone's mirror, which a tab that comes back catches up with.
fn own_work(tab: BrowserTab) -> Work {
  var work = Work.shown_in(tab)
  work.squares.retain(label => not label.starts_with("E4:"))
  work
}

// Only the setter's other device touches E4, and it never takes its mirror away.
fn add_phones_mirror(setter: TestClient, id: Str) {
  seen = seen_draft(setter, id)
  if has_phones_mirror(seen.value) { return }
  setup = Setup { ..seen.value.setup, layout: seen.value.setup.layout + stray(4) }
  save_design(setter, id, Design { ..seen.value, setup })
}

fn has_phones_mirror(design: Design) -> Bool { design.setup.layout.has(stray(4)[0]) }

test "the workshop says truly what's saved, and loses no work unasked" (steps: [Step; 6]) {
  set_time_limit(5m)
  play(() => {
    ann = joined("ann")
    id = drafted(ann, detour)
    tab = ann.open_tab("/workshop/{id}")
    var is_online = true, chose_to_overwrite = false
    for step in steps[..] + [Step.regain_network, :save_this_version] {
      before = seen_draft(ann, id).value

      // An outage can delay the overwrite. The choice lasts until that's done, or is taken back.
      if not has_phones_mirror(before) or step is :load_saved_version { chose_to_overwrite = false }
      if step is :save_this_version and tab.is_visible(changed_elsewhere) {
        chose_to_overwrite = true
      }

      take_step(ann, id, tab, step)
      stored = seen_draft(ann, id).value
      expect has_phones_mirror(stored) or not has_phones_mirror(before) or chose_to_overwrite

      // A tab that's offline can't know what another device has saved.
      if step is :lose_network { is_online = false }
      if step is :regain_network | :leave_and_return { is_online = true }
      if not is_online and has_phones_mirror(stored) { continue }
      shows_stored = Work.shown_in(tab) == Work.of(stored)
      expect tab.has_text(css("hgroup"), "Draft saved.") == shows_stored
      expect can_publish(tab) == shows_stored
    }
  })
}

fn can_publish(tab: BrowserTab) -> Bool {
  if tab.is_disabled("Publish") { return false }
  tab.click("Publish")
  is_offered = tab.is_enabled("Publish now")
  tab.click("Cancel")
  is_offered
}

// ## One tab, in a hurry
// These runs don't wait for a save to end before the next press, and nobody else touches the draft.

type Press = click_square | undo | retitle | save_this_version | load_saved_version | edit_and_leave
type Pause = not_at_all | briefly | until_given_up
type Ending = delete | publish
data Turn { network: Network, press: Press, pause: Pause }

// Watches the tab for this many seconds.
fn blames_nobody(tab: BrowserTab, seconds: Int) -> Bool {
  for _ in 0..seconds {
    wait(1s)
    if tab.screen().contains(changed_elsewhere) { return false }
  }

  true
}

fn hurry_through(turns: [Turn], ending: Ending) {
  ann = joined("ann")
  tab = ann.open_tab("/workshop/{drafted(ann, detour)}")
  for i, turn in turns {
    tab.set_network(mode_of(turn.network), optional: true)
    match turn.press {
      :click_square => place(tab, "Mirror", "A4")
      :undo => if tab.is_enabled("Undo") { tab.click("Undo") }
      :retitle => tab.paste("Title", "{i}")
      :save_this_version => click_if_offered(tab, "Save this version")
      :load_saved_version => click_if_offered(tab, "Load the saved version")
      :edit_and_leave => edit_and_leave(tab)
    }

    expect blames_nobody(tab, match turn.pause {
      :not_at_all => 0
      :briefly => 5
      :until_given_up => 50
    })
  }

  // The network recovers, though calls that it has held or lost may still be on their way.
  tab.set_network(:ok)
  match ending {
    :delete => for target in ["Delete draft", "Delete"] { tab.click(target) }
    :publish => publish_as_soon_as_offered(tab)
  }

  expect blames_nobody(tab, 15)
  expect ann.send(Server.drafts.list()).is_empty()
  expect ann.send(Server.puzzles.open(none)).postings.size == if ending is :publish { 1 } else { 0 }
}

// The second click's save is still waiting behind the first when the setter comes back.
fn edit_and_leave(tab: BrowserTab) {
  place(tab, "Mirror", "A4 A4")
  tab.set_allowed(:dialogs, true)
  tab.click("Learn")
  if tab.address() == "/learn" { tab.back() }
  tab.set_network(:ok)  // The screen can't load without it.
  for _ in 0..60 {
    if tab.is_visible("Delete draft") { return }
    expect blames_nobody(tab, 1)
  }
}

fn publish_as_soon_as_offered(tab: BrowserTab) {
  for _ in 0..30 {
    click_if_offered(tab, "Save this version")
    if tab.is_enabled("Publish") {
      tab.click("Publish")
      if tab.is_enabled("Publish now") { return tab.click("Publish now") }
      tab.click("Cancel")
    }

    expect blames_nobody(tab, 1)
  }
}

test "a setter with one tab is never told of a change elsewhere, and can delete or publish" (
  turns: [Turn; 3],
  ending: Ending,
) {
  set_time_limit(5m)
  play(() => hurry_through(turns, ending))
}

test "a tab knows its own change, whatever became of the save and whatever is pressed next" {
  set_time_limit(5m)
  (network, pause): (Network, Pause) =
    each((:late_replies, :not_at_all), (:no_replies, :until_given_up), (:offline, :briefly))

  first = Turn { network, press: :click_square, pause }
  second = Turn { network: :fine, press: each(:undo, :retitle), pause: :not_at_all }
  play(() => hurry_through(each([first], [first, second]), each(:delete, :publish)))
}
