import tasks
import test_tabs { BrowserTab, css }
import server/scenarios { TestClient, anonymous, kill, start, wait }
import ../share/outcome { detour }
import ./closing
import ./drafts
import ./helpers/benches { place }
import ./helpers/players { solution, stray }
import ./helpers/setters { drafted, published, seen_draft }
import ./helpers/users { invited, joined, signed_in }
import ./main { play }
import ./puzzles
import ./results
import ./shots

with scenarios

const taken_down = "This puzzle has been taken down."

fn expect_gone_for(person: TestClient, id: Str) {
  expect person.send(Server.puzzles.one(id)) fails e and e.message == taken_down
  expect person.send(Server.results.of(id)) fails e and e.message == taken_down
  expect person.send(Server.shots.mine(id)) fails e and e.message == taken_down
  expect person.send(Server.shots.fire(id, stray(1))) fails e and e.message == taken_down
  expect person.send(Server.closing.close_early(id)) fails e and e.message == taken_down
  expect person.send(Server.drafts.copy_puzzle(id)) fails e and e.message == taken_down
  listed = person.send(Server.puzzles.open(none)).postings
    + person.send(Server.puzzles.closed(none)).postings
  expect listed.all(posting => posting.id != id)
}

test "only staff and admins take a puzzle down, even one of their own" {
  play(() => {
    (ann, bo, (flo, _)) = (joined("ann"), joined("bo"), invited("flo", each(:staff, :admin)))
    ids = [published(ann), published(flo)]
    for id in ids {
      taking = Server.takedown.take_down(id)
      for member in [copy ann, copy bo] {
        expect member.send(taking) fails e and e.kind is :forbidden
      }

      expect anonymous().send(taking) fails e and e.kind is :signed_out
      expect bo.send(Server.puzzles.one(id)).title == "Detour"
      for _ in 0..2 { flo.send(taking) }
      expect_gone_for(bo, id)
    }

    expect flo.send(Server.takedown.take_down("none")) fails e
      and e.message == "There's no such puzzle."
  })
}

test "nobody gets anything of a puzzle that's down, before or after its deadline and a restart" {
  play(() => {
    (ann, bo, cy, (flo, _)) = (joined("ann"), joined("bo"), joined("cy"), invited("flo", :staff))
    id = published(ann)
    bo.send(Server.shots.fire(id, solution()))
    if each(false, true) { ann.send(Server.closing.close_early(id)) }
    flo.send(Server.takedown.take_down(id))
    everyone = [ann, bo, cy, flo, signed_in("admin")]
    for person in everyone { expect_gone_for(person, id) }
    wait(61m)
    kill()
    start([])
    for person in everyone { expect_gone_for(person, id) }
    for table in ["puzzles", "solutions", "attempts", "shots"] {
      expect scenarios.stored_rows(table).size == 1
    }
  })
}

test "a puzzle that's down takes up no place on either list's pages" {
  play(() => {
    ann = joined("ann")
    ids = List.filled_by(13, _ => published(ann))
    are_closed = each(false, true)
    if are_closed { wait(61m) }
    gone = copy ids[each(0, 12)]
    signed_in("admin").send(Server.takedown.take_down(gone))
    page = if are_closed {
      ann.send(Server.puzzles.closed(none))
    } else {
      ann.send(Server.puzzles.open(none))
    }

    expect page.postings.map(it => it.id).sorted() == ids.filter(id => id != gone)
    expect page.next is none
  })
}

test "a puzzle that's down counts toward its setter's 100 for as long as it would have" {
  set_time_limit(120s)
  play(() => {
    (ann, admin) = (joined("ann"), signed_in("admin"))
    ids = List.filled_by(100, i => published(ann, open_for: if i == 0 { :hour } else { :week }))
    is_closed = each(true, false)
    if is_closed { ann.send(Server.closing.close_early(ids[0])) }
    admin.send(Server.takedown.take_down(ids[0]))
    expect ann.send(Server.puzzles.closed(none)).postings.is_empty()

    draft_id = drafted(ann, detour)
    publishing = Server.puzzles.publish(draft_id, seen_draft(ann, draft_id), :hour)
    for time in [0s, if is_closed { 23h + 55m } else { 24h + 55m }] {
      wait(time)
      expect signed_in("ann").send(publishing) fails e and e.message.starts_with("You have 100")
    }

    wait(5m)
    _ = signed_in("ann").send(publishing)
  })
}

test "if a player fires and the setter closes as staff take a puzzle down, it stays down" {
  play(() => {
    (ann, bo, admin) = (joined("ann"), joined("bo"), signed_in("admin"))
    id = published(ann)
    simulate(only: [], () => {
      replies = tasks.map_index(4, i => match i {
        0 => bo.post_call(Server.shots.fire(id, solution()))
        1 => ann.post_call(Server.closing.close_early(id))
        else => admin.post_call(Server.takedown.take_down(id))
      })

      was_fired = replies[0].status() == 200
      expect was_fired or replies[0].contains(taken_down) or replies[0].contains("has closed")
      expect replies[1].status() == 200 or replies[1].contains(taken_down)
      expect replies[2].status() == 200 and replies[3].status() == 200
      expect scenarios.stored_rows("shots").size == if was_fired { 1 } else { 0 }
      for person in [copy ann, copy bo] { expect_gone_for(person, id) }
    })
  })
}

// ## On the page

fn says_only_that_it_is_down(tab: BrowserTab) -> Bool {
  tab.texts(css(".outside > *")) == [taken_down, "Go to the puzzles"]
    and tab.count(css(".screen")) == 0
    and tab.title() == "All Beams at Once"
}

test "staff take down the first of thirteen puzzles, and everyone who looks for it is told"
    with test_tabs {
  play(() => {
    (ann, bo, cy, (flo, _)) = (joined("ann"), joined("bo"), joined("cy"), invited("flo", :staff))
    id = published(ann, "Rude")
    titles = List.filled_by(12, i => Text("No. {i + 1}"))
    for title in titles { _ = published(cy, title, :day) }
    bo.send(Server.shots.fire(id, solution()))
    tabs = [ann, bo, cy, flo].map(person => person.open_tab("/puzzles/{id}"))
    expect tabs.map(tab => tab.is_visible("Take down")) == [false, false, false, true]

    // Cy's shot is on its way, from a page that was already open.
    place(tabs[2], "Mirror", "A4")
    tabs[3].click("Take down")
    tabs[2].set_network(:late_request(1500ms))
    tabs[2].click("Fire shot 1")
    tabs[3].click("Take it down")
    wait(5s)
    for tab in tabs { expect says_only_that_it_is_down(tab) }
    expect scenarios.stored_rows("shots").size == 1

    tabs[1].click("Go to the puzzles")
    expect tabs[1].texts(css(".tile h3")) == titles and not tabs[1].is_visible("More open puzzles")
    later = signed_in("ann").open_tab("/", browser: "phone")
    later.visit("/puzzles/{id}")
    expect says_only_that_it_is_down(later) and not later.received_text().contains("Rude")
  })
}

test "an admin is asked first, and can take down a closed puzzle or their own" with test_tabs {
  play(() => {
    admin = signed_in("admin")
    id = published(if each(false, true) { copy admin } else { joined("ann") })
    wait(each(0m, 61m))
    tab = admin.open_tab("/puzzles/{id}")
    for target in ["Take down", "Cancel"] { tab.click(target) }
    expect admin.send(Server.puzzles.one(id)).title == "Detour"
    for target in ["Take down", "Take it down"] { tab.click(target) }
    expect says_only_that_it_is_down(tab)
    tab.click("Go to the puzzles")
    expect tab.count(css(".tile")) == 0 and not tab.is_visible("Closed puzzles")
  })
}
