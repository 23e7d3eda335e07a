// Scenes in which people look at a puzzle that has closed.
import test_tabs { css }
import server/scenarios { becomes_true, wait }
import ./closing
import ./helpers/benches { parts_on, place }
import ./helpers/players { contest, solution, stray }
import ./helpers/setters { published }
import ./helpers/users { joined }
import ./main { play }
import ./shots

with scenarios, test_tabs

test "when the setter closes a puzzle, a player's screen turns into the ranking" {
  play(() => {
    ann = joined("ann")
    id = published(ann)
    tab = contest(id).open_tab("/puzzles/{id}")
    expect tab.has_text(css(".byline"), "Solved by 4 of 5 players")
    for hidden in ["Ranking", "Show the setter's layout", "Close early"] {
      expect not tab.is_visible(hidden)
    }

    setter = ann.open_tab("/puzzles/{id}")
    setter.click("Close early")
    setter.click("Close it")
    expect becomes_true(5s, () => tab.is_visible("Ranking"))
    expect tab.texts(css(".ranking td")).join("|")
      == "1|di|1|6|2|bo (you)|2|4|2|cy|2|4|4|ed|2|5|Unsolved|flo|1|1"

    wait(2s)
    tab.click("di")
    expect tab.is_visible("di's layout") and tab.is_visible("B4: rising mirror")
    tab.click("Show the setter's layout")
    expect tab.is_visible("ann's layout") and tab.is_visible("B4: empty")
  })
}

test "a row of a sorted ranking shows its own player's layout, and changing that is no shot" {
  play(() => {
    id = published(joined("ann"))
    bo = contest(id)
    wait(61m)
    tab = bo.open_tab("/puzzles/{id}")
    tab.click("Parts")
    expect tab.texts(css(".ranking .player")) == ["flo", "bo (you)", "cy", "ed", "di"]
    expect tab.texts(css(".ranking td:first-child")) == ["Unsolved", "2", "2", "4", "1"]
    tab.click(css(".ranking tbody tr:first-child .player"))
    expect tab.texts(css(".report h2")) == ["flo's layout"]
    expect parts_on(tab) == ["A4: rising mirror"]

    place(tab, "Mirror", "B4")
    expect tab.texts(css(".report h2")) == ["Practice"]
    expect tab.count(css(".shot")) == 2 and bo.send(Server.shots.mine(id)).size == 2
  })
}

test "a player can go back to an earlier shot after the puzzle has closed" {
  play(() => {
    (id, bo) = (published(joined("ann")), joined("bo"))
    for column in [0, 1] { bo.send(Server.shots.fire(id, stray(column))) }
    wait(61m)
    tab = bo.open_tab("/puzzles/{id}")
    expect tab.texts(css(".shot[aria-pressed=true] strong")) == ["Shot 2"]
    tab.click(css(".shot:last-child"))
    expect tab.is_visible("A4: rising mirror") and tab.is_visible("B4: empty")
    expect tab.texts(css(".report h2")) == ["Shot 1"]
  })
}

test "a player's shots are all listed, however they did and however the puzzle stands" {
  play(() => {
    (ann, bo) = (joined("ann"), joined("bo"))
    id = published(ann)
    layouts = List.filled_by(each(0, 2), i => stray(i)) + each([solution()], [])
    for layout in layouts { bo.send(Server.shots.fire(id, layout)) }
    tab = bo.open_tab("/puzzles/{id}")
    wait(each(0m, 61m))
    if each(false, true) { ann.send(Server.closing.close_early(id)) }
    wait(5s)
    listed = List.filled_by(layouts.size, i => Text("Shot {layouts.size - i}"))
    expect tab.texts(css(".shot strong")) == listed
  })
}

test "someone who missed a puzzle can practice on it, without being shown the answer" {
  play(() => {
    id = published(joined("ann"))
    wait(61m)
    tab = joined("bo").open_tab("/puzzles/{id}")
    expect tab.is_visible("Nobody fired a shot.") and tab.is_visible("B1: empty")
    place(tab, "Splitter", "B1")
    expect tab.texts(css(".energy dd")) == ["1/2", "1/2", "0"] and tab.count(css(".fire")) == 0
    expect tab.count(css(".glow")) == 0
    tab.click("Show the setter's layout")
    wait(2s)
    expect tab.count(css(".glow")) == 1
  })
}

test "a shot that's overtaken by the closing is refused, and the player is told" {
  play(() => {
    (ann, bo) = (joined("ann"), joined("bo"))
    id = published(ann)
    tab = bo.open_tab("/puzzles/{id}")
    place(tab, "Splitter", "B1")
    tab.set_network(:late_request(2s))
    tab.click("Fire shot 1")
    ann.send(Server.closing.close_early(id))
    expect becomes_true(10s, () => tab.is_visible("This puzzle has closed."))
    expect bo.send(Server.shots.mine(id)).is_empty()
  })
}
