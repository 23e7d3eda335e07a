// Scenes in which people copy a puzzle from its page, and work on the copy.
import test_tabs { css, role }
import server/scenarios { anonymous, wait }
import ./closing
import ./drafts
import ./helpers/benches { is_at_newest_draft, parts_on, setters_parts }
import ./helpers/contests { started }
import ./helpers/players { solution, stray }
import ./helpers/setters { add_drafts, designs_of, original, published_original }
import ./helpers/users { joined, signed_in }
import ./helpers/wording { not_closed, workshop_is_full }
import ./main { play }
import ./puzzles
import ./results
import ./seasons
import ./shots
import ./standings
import ./takedown

with scenarios, test_tabs

const copy_button = "Copy to my workshop"

test "a setter's copy opens saved and solved, and can be published at once" {
  play(() => {
    ann = joined("ann")
    id = published_original(ann)
    wait(1m)
    tab = ann.open_tab("/puzzles/{id}")
    tab.click(copy_button)
    expect is_at_newest_draft(tab, ann)
    expect tab.texts(css("hgroup > *")) == ["Detour", "Draft saved. Only you can see it."]
    expect tab.value("Note for players") == "Mind the gap"
    expect tab.texts(css("output")) == ["2", "2", "5", "4", "5", "4", "1"]
    for square in ["A1: laser, aimed east", "E1: target", "C3: obstacle"] {
      expect tab.is_visible(square)
    }

    expect parts_on(tab) == setters_parts
    expect tab.is_visible("2 pieces arrived on tick 6, each with 1/2 of the pulse.")
    for target in ["Publish", "Publish now"] { tab.click(target) }
    expect tab.is_visible("Your puzzle is open") and tab.address() != "/puzzles/{id}"
    expect ann.send(Server.puzzles.open(none)).postings.size == 2
  })
}

test "changing and deleting a copy leaves its puzzle and the shots at it as they were" {
  play(() => {
    (ann, bo) = (joined("ann"), joined("bo"))
    id = published_original(ann)
    tab = ann.open_tab("/puzzles/{id}")
    for target in [copy_button, "More ticks per delay block"] { tab.click(target) }
    expect tab.is_visible("The first piece arrived on tick 6, and the last on tick 7.")
    expect tab.is_disabled("Publish") and designs_of(ann)[0].setup.bench.delay_ticks == 3

    bo.send(Server.shots.fire(id, solution() + stray(0)))
    posting = bo.send(Server.puzzles.one(id))
    expect posting.bench == original().setup.bench and posting.standing is :solved(1)
    for target in ["Delete draft", "Delete"] { tab.click(target) }
    expect designs_of(ann).is_empty() and bo.send(Server.puzzles.one(id)) == posting
    expect bo.send(Server.shots.mine(id)).map(it => it.layout) == [solution() + stray(0)]
  })
}

test "a player's copy of a closed round has its setter's parts, and becomes a puzzle of their own" {
  play(() => {
    (id, bo, season) = (published_original(joined("ann")), joined("bo"), started())
    signed_in("admin").send(Server.seasons.add_round(season, id))
    bo.send(Server.shots.fire(id, solution() + stray(0)))
    wait(61m)
    (ranking, table) = (bo.send(Server.results.of(id)), bo.send(Server.standings.one(season)))

    tab = bo.open_tab("/puzzles/{id}")
    tab.drag("A4: rising mirror", "B4: empty")
    expect parts_on(tab) == setters_parts + ["B4: rising mirror"]
    tab.click(copy_button)
    expect is_at_newest_draft(tab, bo) and parts_on(tab) == setters_parts
    tab.type("Title", "Long way round")
    for target in ["Publish", "Publish now"] { tab.click(target) }
    expect tab.texts(css("h1")) == ["Long way round"] and tab.count(css(".round")) == 0
    for words in ["By bo", "No shots fired"] { expect tab.has_text(css(".byline"), words) }
    expect bo.send(Server.results.of(id)) == ranking
    expect bo.send(Server.standings.one(season)) == table
  })
}

test "only its setter may copy an open puzzle, and everyone may as soon as it closes" {
  play(() => {
    (ann, bo) = (joined("ann"), joined("bo"))
    id = published_original(ann)
    bo.send(Server.shots.fire(id, solution() + stray(0)))
    expect not anonymous().open_tab("/puzzles/{id}").is_visible(copy_button)
    for other in [copy bo, joined("cy"), signed_in("admin")] {
      expect other.open_tab("/puzzles/{id}").count(role(:button, copy_button)) == 0
      expect other.send(Server.drafts.copy_puzzle(id)) fails e and e.message == not_closed
      expect designs_of(other).is_empty()
    }

    (anns, bos) = (ann.open_tab("/puzzles/{id}"), bo.open_tab("/puzzles/{id}"))
    anns.click(copy_button)
    expect parts_on(anns) == setters_parts
    ann.send(Server.closing.close_early(id))
    wait(2s)
    bos.click(copy_button)
    expect is_at_newest_draft(bos, bo) and parts_on(bos) == setters_parts
  })
}

test "even its setter can't copy an open round, though an earlier copy stays" {
  play(() => {
    (ann, bo, admin) = (joined("ann"), joined("bo"), signed_in("admin"))
    id = published_original(ann)
    _ = ann.send(Server.drafts.copy_puzzle(id))
    tab = ann.open_tab("/puzzles/{id}")
    expect tab.is_visible(copy_button)
    admin.send(Server.seasons.add_round(started(), id))
    wait(2s)
    expect not tab.is_visible(copy_button)
    expect ann.send(Server.drafts.copy_puzzle(id)) fails e and e.message == not_closed
    expect designs_of(ann) == [original()]

    if each(false, true) {
      admin.send(Server.takedown.take_down(id))
      expect ann.send(Server.drafts.copy_puzzle(id)) fails e
        and e.message == "This puzzle has been taken down."
    } else {
      wait(61m)
      for page in [tab, bo.open_tab("/puzzles/{id}")] { page.click(copy_button) }
      expect designs_of(ann) == [original(), original()] and designs_of(bo) == [original()]
    }
  })
}

test "of two tabs that copy with 49 drafts, one is refused and stays on the puzzle's page" {
  play(() => {
    ann = joined("ann")
    id = published_original(ann)
    add_drafts(ann, 49)
    tabs = List.filled_by(2, _ => ann.open_tab("/puzzles/{id}"))
    tabs[0].set_network(:late_request(1s), only: "copy_puzzle")
    for tab in tabs { tab.click(copy_button) }
    wait(2s)
    expect designs_of(ann).size == 50 and tabs.count(tab => is_at_newest_draft(tab, ann)) == 1
    expect tabs.any(tab => tab.address() == "/puzzles/{id}" and tab.is_visible(workshop_is_full))
  })
}

test "a repeated request or a second press makes one draft" {
  play(() => {
    ann = joined("ann")
    tab = ann.open_tab("/puzzles/{published_original(ann)}")
    tab.set_network(each(:repeat(1s), :lost_reply(1), :late_request(3s)))
    tab.double_click(copy_button)
    wait(1m)
    expect designs_of(ann) == [original()] and is_at_newest_draft(tab, ann)
  })
}

test "a slow copy is opened though its puzzle closes meanwhile, but not if the setter has left" {
  play(() => {
    ann = joined("ann")
    id = published_original(ann)
    tab = ann.open_tab("/puzzles/{id}")
    tab.set_network(:late_request(8s), only: "copy_puzzle")
    tab.click(copy_button)
    has_left = each(false, true)
    if has_left { tab.click("Seasons") }
    ann.send(Server.closing.close_early(id))
    wait(10s)
    expect designs_of(ann) == [original()]
    expect if has_left { tab.address() == "/seasons" } else { is_at_newest_draft(tab, ann) }
  })
}
