import test_tabs { css }
import server/scenarios { kill, start, wait }
import ../share/outcome { detour }
import ../share/term { Term }
import ./helpers/players { solution, stray }
import ./helpers/setters { drafted, published }
import ./helpers/users { joined, signed_in }
import ./main { play }
import ./puzzles
import ./results
import ./shots

with scenarios

test "a puzzle closes when its time is up, even if the server was down then" {
  play(() => {
    ann = joined("ann")
    id = published(ann)
    wait(59m)
    expect not ann.send(Server.puzzles.one(id)).is_closed
    is_down = each(false, true)
    if is_down { kill() }
    wait(1m)
    if is_down { start([]) }
    wait(2s)
    expect ann.send(Server.puzzles.one(id)).is_closed
      and ann.send(Server.puzzles.open(none)).postings.is_empty()
  })
}

test "a puzzle stays open for just the term that its setter picks on the page" with test_tabs {
  play(() => {
    (picked, hours): (Text?, Int) = each(
      ("An hour", 1),
      ("A day", 24),
      ("Three days", 3 * 24),
      ("A week", 7 * 24),
      ("30 days", 30 * 24),
      (none, 7 * 24),
    )

    (ann, _) = (joined("ann"), joined("bo"))
    tab = ann.open_tab("/workshop/{drafted(ann, detour)}")
    tab.click("Publish")
    if picked is some(label) { tab.type("Open for", label) }
    earliest = Clock.now() + 1h * hours
    tab.click("Publish now")
    tab.close()
    puzzle = ann.send(Server.puzzles.open(none)).postings[0]
    expect earliest - 1ms <= puzzle.closes_at <= Clock.now() + 1h * hours

    wait(puzzle.closes_at - 10s - Clock.now())
    bo = signed_in("bo")
    bo.send(Server.shots.fire(puzzle.id, stray(0)))
    expect bo.send(Server.results.of(puzzle.id)).solution is none
    wait(puzzle.closes_at + 2s - Clock.now())
    expect bo.send(Server.shots.fire(puzzle.id, solution())) fails e
      and e.message == "This puzzle has closed."
    expect bo.send(Server.results.of(puzzle.id)).solution == solution()
  })
}

test "each puzzle closes at its own time, whichever was published first" {
  play(() => {
    ann = joined("ann")
    for term in [Term.month, :hour, :week, :hour] { _ = published(ann, term.name, term) }
    var open = List<Text>()
    for time in [2s, 1h, 166h, 1h, 551h, 1h] {
      wait(time)
      page = signed_in("ann").send(Server.puzzles.open(none))
      open.push(page.postings.map(it => it.title).join(" "))
    }

    expect open == ["hour hour week month", "week month", "week month", "month", "month", ""]
  })
}

test "only its setter can close a puzzle early, and then nobody can fire" {
  play(() => {
    (ann, bo) = (joined("ann"), joined("bo"))
    id = published(ann)
    for other in [copy bo, signed_in("admin")] {
      expect other.send(Server.closing.close_early(id)) fails e
        and e.message == "Only its setter can close a puzzle early."
    }

    deadline = bo.send(Server.puzzles.one(id)).closes_at
    ann.send(Server.closing.close_early(id))
    expect bo.send(Server.shots.fire(id, solution())) fails e
      and e.message == "This puzzle has closed."
    wait(10m)
    ann.send(Server.closing.close_early(id))
    expect bo.send(Server.puzzles.one(id)).closes_at < deadline - 59m
  })
}

test "closed puzzles are listed twelve at a time, with the last to close first" with test_tabs {
  play(() => {
    ann = joined("ann")
    ids = List.filled_by(13, i => published(ann, "No. {i + 1}"))
    for id in ids.reversed() {
      ann.send(Server.closing.close_early(id))
      wait(1s)
    }

    tab = ann.open_tab("/")
    expect tab.texts(css(".closed-puzzles h3")) == List.filled_by(12, i => Text("No. {i + 1}"))
    tab.click("Older puzzles")
    expect tab.texts(css(".tile h3")) == ["No. 13"]
  })
}
