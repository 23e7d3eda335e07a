import test_tabs { css }
import server/scenarios { kill, start, wait }
import ./account { joined, signed_in }
import ./main { play }
import ./puzzles { published }
import ./shots { solution }

with scenarios

test "a puzzle closes when its time is up, even if the server was down then" {
  play(() => {
    ann = joined("ann")
    id = published(ann)
    wait(59m)
    expect not ann.send(Server.puzzles.one(id)).is_closed
    is_down = each(false, true)
    if is_down { kill() }
    wait(1m)
    if is_down { start([]) }
    wait(2s)
    expect ann.send(Server.puzzles.one(id)).is_closed and ann.send(Server.puzzles.open()).is_empty()
  })
}

test "only its setter can close a puzzle early, and then nobody can fire" {
  play(() => {
    (ann, bo) = (joined("ann"), joined("bo"))
    id = published(ann)
    for other in [copy bo, signed_in("admin")] {
      expect other.send(Server.closing.close_early(id)) fails e
        and e.message == "Only its setter can close a puzzle early."
    }

    deadline = bo.send(Server.puzzles.one(id)).closes_at
    ann.send(Server.closing.close_early(id))
    expect bo.send(Server.shots.fire(id, solution())) fails e
      and e.message == "This puzzle has closed."
    wait(10m)
    ann.send(Server.closing.close_early(id))
    expect bo.send(Server.puzzles.one(id)).closes_at < deadline - 59m
  })
}

test "closed puzzles are listed twelve at a time, with the last to close first" with test_tabs {
  play(() => {
    ann = joined("ann")
    ids = List.filled_by(13, i => published(ann, "No. {i + 1}"))
    for id in ids.reversed() {
      ann.send(Server.closing.close_early(id))
      wait(1s)
    }

    tab = ann.open_tab("/")
    expect tab.texts(css(".closed-puzzles h3")) == List.filled_by(12, i => Text("No. {i + 1}"))
    tab.click("Older puzzles")
    expect tab.texts(css(".tile h3")) == ["No. 13"]
  })
}
