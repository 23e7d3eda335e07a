// Scenes on a puzzle's page, as it becomes a round and once it is one.
import test_tabs { css }
import server/scenarios { wait }
import ./closing
import ./helpers/contests { new_round, started }
import ./helpers/players { contest, solution }
import ./helpers/setters { published }
import ./helpers/users { invited, joined, signed_in }
import ./helpers/wording { runs_to_its_deadline }
import ./main { play }
import ./puzzles
import ./seasons
import ./shots

with scenarios, test_tabs

test "staff are asked before they add a round, whose tile and page then give its number" {
  play(() => {
    (ann, bo, (sam, _), season) = (joined("ann"), joined("bo"), invited("sam", :staff), started())
    _ = new_round(season, bo, "First")
    id = published(if each(false, true) { copy sam } else { copy ann }, "Second")
    _ = published(bo, "Outside")
    tabs = [ann, bo, sam].map(person => person.open_tab("/puzzles/{id}"))
    expect tabs.map(tab => tab.is_visible("Add to the season")) == [false, false, true]

    for target in ["Add to the season", "Cancel"] { tabs[2].click(target) }
    expect bo.send(Server.puzzles.one(id)).round is none
    for target in ["Add to the season", "Add it"] { tabs[2].click(target) }
    wait(5s)
    for tab in tabs {
      expect tab.is_visible("Round 2 of Spring")
      expect not tab.is_visible("Add to the season") and not tab.is_visible("Close early")
    }

    tabs[0].click("Round 2 of Spring")
    expect tabs[0].address() == "/seasons/{season}"
    tabs[1].click("Puzzles")
    expect tabs[1].texts(css(".tile h3, .tile .round"))
      == ["First", "Round 1 of Spring", "Second", "Round 2 of Spring", "Outside"]
  })
}

test "adding is offered only on an open puzzle, while a season is running" {
  play(() => {
    (ann, admin) = (joined("ann"), signed_in("admin"))
    admin.send(Server.seasons.finish(started()))
    id = published(ann)
    tab = admin.open_tab("/puzzles/{id}")
    expect tab.is_visible("Take down") and not tab.is_visible("Add to the season")
    _ = started("Summer")
    wait(5s)
    expect tab.is_visible("Add to the season")
    ann.send(Server.closing.close_early(id))
    wait(5s)
    expect not tab.is_visible("Add to the season")
  })
}

test "a late answer about adding to one season doesn't add to the next" {
  play(() => {
    (admin, spring) = (signed_in("admin"), started())
    tab = admin.open_tab("/puzzles/{published(joined("ann"))}")
    tab.click("Add to the season")
    admin.send(Server.seasons.finish(spring))
    _ = started("Summer")
    if each(true, false) { tab.click("Add it") } else { wait(5s) }
    expect not tab.is_visible("Add it")
    expect scenarios.stored_rows("rounds").is_empty()
  })
}

test "a setter who closes a round from a page that was already open is told why they can't" {
  play(() => {
    (ann, season) = (joined("ann"), started())
    id = published(ann)
    tab = ann.open_tab("/puzzles/{id}")
    tab.click("Close early")
    signed_in("admin").send(Server.seasons.add_round(season, id))
    if each(true, false) {
      tab.click("Close it")
      expect tab.texts(css("[role=alert]")).join("").contains(runs_to_its_deadline)
    }

    // Once their page hears of it, the question is withdrawn.
    wait(5s)
    expect not tab.is_visible("Close it") and not tab.is_visible("Close early")
    expect tab.has_text(css("aside"), runs_to_its_deadline)
    expect not ann.send(Server.puzzles.one(id)).is_closed
  })
}

test "a round's ranking shows the points" {
  play(() => {
    id = new_round(started(), joined("ann"))
    bo = contest(id)
    wait(61m)
    tab = bo.open_tab("/puzzles/{id}")
    expect tab.texts(css(".ranking th")) == ["Place", "Player", "Shots", "Parts", "Points"]
    expect tab.texts(css(".ranking td")).join("|")
      == "1|di|1|6|10|2|bo (you)|2|4|8|2|cy|2|4|8|4|ed|2|5|5|Unsolved|flo|1|1|0"
  })
}

test "a round's points fit in its ranking, beside a long name" {
  play(() => {
    id = new_round(started(), joined("ann"))
    bo = contest(id)
    joined("w".repeat(60)).send(Server.shots.fire(id, solution()))
    wait(61m)
    tab = bo.open_tab("/puzzles/{id}")
    for width in [390, 1280] {
      tab.resize(width, 800)
      expect not tab.overflows_horizontally(css(".ranking"))
    }
  })
}
