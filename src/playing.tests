// Scenes in which someone plays an open puzzle on the page.
import test_tabs { BrowserTab, css, open_tab }
import server/scenarios { becomes_true, wait }
import ../share/grid { Cell }
import ../share/parts { Part }
import ./helpers/benches { place }
import ./helpers/players { solution, stray }
import ./helpers/setters { published }
import ./helpers/users { end_sessions_of, joined, sign_in_by_form }
import ./main { play }
import ./shots

with scenarios, test_tabs

fn place_all_but_the_delay(tab: BrowserTab) {
  place(tab, "Splitter", "B1 B1")
  place(tab, "Mirror", "B2 B2 E2")
}

test "a player misses, reads why, and solves the puzzle with their second shot" {
  play(() => {
    _ = published(joined("ann"))
    tab = joined("bo").open_tab("/")
    tab.click("Detour")
    expect tab.is_disabled("Fire shot 1")
    place_all_but_the_delay(tab)
    expect tab.texts(css(".spare")) == ["3 left", "3 left", "1 left"]
    expect tab.count(css(".beam")) == 0 and tab.count(css(".report")) == 0

    tab.click("Fire shot 1")
    expect tab.is_visible("Pause")
    wait(2s)
    expect tab.is_visible("The first piece arrived on tick 4, and the last on tick 6.")
    expect tab.count(css(".beam")) == 5 and tab.is_disabled("Fire shot 2")
    expect tab.count(css(".glow")) == 0

    // The page mustn't give away that this would solve it.
    place(tab, "Delay", "C1")
    expect tab.is_visible("Shot 1, before your changes") and tab.count(css(".stale .beam")) == 5
    expect not tab.is_visible("All beams at once!")

    tab.click("Fire shot 2")
    expect tab.is_visible("All beams at once!")
      and tab.is_visible("Solved in 2 shots, with 4 parts")
    expect tab.count(css(".fire")) == 0
    expect tab.texts(css(".shot > *"))
      == ["Shot 2", "All beams at once!", "4 parts", "Shot 1", "Out of step", "3 parts"]
    wait(2s)
    expect tab.count(css(".glow")) == 1
  })
}

// A different miss for each number up to 255, whose digits in base 4 fill the detour's bottom row.
fn miss(number: Int) -> List<Part> {
  [0, 1, 2, 3].filter_map(i => match (number >> (2 * i)) & 3 {
    0 => none
    1 => some(Part { cell: Cell(i, 3), kind: :mirror, slant: :rising })
    2 => some(Part { cell: Cell(i, 3), kind: :mirror, slant: :falling })
    else => some(Part { cell: Cell(i, 3), kind: :splitter, slant: :rising })
  })
}

test "a player who has fired 200 shots is offered no more, and can still replay them" {
  set_time_limit(120s)
  play(() => {
    (id, bo) = (published(joined("ann")), joined("bo"))
    for number in 1..=199 { bo.send(Server.shots.fire(id, miss(number))) }
    tab = bo.open_tab("/puzzles/{id}")
    all_fired = "You've fired all 200 of your shots at this puzzle."
    expect not tab.is_visible(all_fired)
    tab.click("Remove all parts")
    place_all_but_the_delay(tab)
    solves = each(false, true)
    if solves { place(tab, "Delay", "C1") }
    tab.click("Fire shot 200")

    place(tab, "Mirror", "E4")
    expect tab.count(css(".fire")) == 0
    expect tab.is_visible(all_fired) == not solves
    expect tab.is_visible("Solved in 200 shots, with 4 parts") == solves
    tab.click(css(".shot:nth-last-child(7)"))
    expect tab.texts(css(".report h2")) == ["Shot 7"] and tab.is_visible("Pause")
    expect tab.is_visible("A4: rising splitter") and tab.is_visible("B4: rising mirror")

    tab.click("Puzzles")
    badge = if solves { "Solved in 200 shots" } else { "200 shots fired" }
    expect tab.texts(css(".tile .badge")) == [badge]
  })
}

test "each shot's button holds its own words, however many are listed" {
  set_time_limit(120s)
  play(() => {
    (id, bo) = (published(joined("ann")), joined("bo"))
    count = each(2, 200)
    for number in 1..=count { bo.send(Server.shots.fire(id, miss(number))) }
    tab = bo.open_tab("/puzzles/{id}")
    for width in [390, 1280] {
      tab.resize(width, 800)
      (buttons, labels) =
        (tab.bounding_boxes(css(".shot")), tab.bounding_boxes(css(".shot strong")))
      expect buttons.size == count
      for i, button in buttons {
        expect button.y <= labels[i].y
          and labels[i].y + labels[i].height <= button.y + button.height
      }
    }
  })
}

test "parts that haven't been fired outlast a reload, and an earlier shot can be put back" {
  play(() => {
    (id, bo) = (published(joined("ann")), joined("bo"))
    for column in [0, 1] { bo.send(Server.shots.fire(id, stray(column))) }
    tab = bo.open_tab("/puzzles/{id}")
    place(tab, "Delay", "C1 D1")
    expect tab.is_visible("You have no delay blocks left.")
    tab.reload()
    expect tab.is_visible("C1: delay block") and tab.is_visible("B4: rising mirror")
    tab.click(css(".shot:last-child"))
    expect tab.is_visible("A4: rising mirror") and tab.is_visible("C1: empty")
    expect tab.texts(css(".report h2")) == ["Shot 1"]
  })
}

test "the next person at a browser doesn't see the parts that the last one left unfired" {
  play(() => {
    (id, _, _) = (published(joined("ann")), joined("bo"), joined("cy"))
    tab = open_tab("/puzzles/{id}")
    sign_in_by_form(tab, "bo", "a-password")
    place_all_but_the_delay(tab)
    tab.reload()
    expect tab.texts(css(".spare")) == ["3 left", "3 left", "1 left"]

    signs_out = each(true, false)
    if signs_out { tab.click("Sign out") } else { end_sessions_of("bo") }
    sign_in_by_form(tab, "cy", "a-password")
    if signs_out { tab.click("Detour") }
    expect tab.has_text(css(".account-link"), "cy") and tab.is_visible("B1: empty")
    expect tab.texts(css(".spare")) == ["5 left", "4 left", "1 left"]
  })
}

test "a tool's key works as soon as the puzzle is open" {
  play(() => {
    tab = joined("bo").open_tab("/puzzles/{published(joined("ann"))}")
    tab.press("s")
    expect tab.attribute("Splitter", "aria-pressed") == "true"
  })
}

test "a shot counts once, whatever the network does" {
  play(() => {
    (id, bo) = (published(joined("ann")), joined("bo"))
    tab = bo.open_tab("/puzzles/{id}")
    place_all_but_the_delay(tab)
    tab.set_network(each(:lost_request(1), :lost_reply(1), :repeat(5s)))
    tab.click("Fire shot 1")
    wait(45s)
    expect bo.send(Server.shots.mine(id)).size == 1 and tab.is_visible("Fire shot 2")
  })
}

test "the list shows how each person stands, and keeps up with other players" {
  play(() => {
    (ann, bo, cy) = (joined("ann"), joined("bo"), joined("cy"))
    ids = [published(ann), published(ann), published(ann), published(bo)]
    for id in ids[..2] { bo.send(Server.shots.fire(id, stray(0))) }
    bo.send(Server.shots.fire(ids[0], solution()))
    tab = bo.open_tab("/")
    expect tab.texts(css(".tile .badge"))
      == ["Solved in 2 shots", "1 shot fired", "Not tried", "Your puzzle"]

    cy.send(Server.shots.fire(ids[0], stray(0)))
    expect becomes_true(5s, () => tab.is_visible("Solved by 1 of 2 players"))
    expect tab.is_visible("Solved by 0 of 1 player") and tab.is_visible("No shots fired")
  })
}
