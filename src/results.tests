import tasks
import server/scenarios { wait }
import ./closing
import ./helpers/players { contest, solution, stray }
import ./helpers/setters { published }
import ./helpers/users { joined, signed_in }
import ./main { play }
import ./shots

with scenarios

test "solvers are ranked by shots and then parts, and a tie shares a place" {
  play(() => {
    id = published(joined("ann"))
    bo = contest(id)
    wait(1h)
    results = bo.send(Server.results.of(id))
    expect results.entries.map(summary)
      == ["1 di 1 6", "2 bo 2 4", "2 cy 2 4", "4 ed 2 5", "0 flo 1 1"]
    expect results.solution == solution() and results.entries[4].layout == stray(0)
  })
}

test "until a puzzle closes, nobody gets a layout but their own" {
  play(() => {
    (ann, admin) = (joined("ann"), signed_in("admin"))
    id = published(ann)
    bo = contest(id)
    expect ann.send(Server.results.of(id)) == Results { solution: solution(), entries: [] }
    for other in [bo, copy admin] {
      expect other.send(Server.results.of(id)) == Results { solution: none, entries: [] }
    }

    for other in [ann, admin] { expect other.send(Server.shots.mine(id)).is_empty() }
  })
}

test "if players fire as the setter closes, the results have just the shots that were accepted" {
  play(() => {
    (ann, bo, cy) = (joined("ann"), joined("bo"), joined("cy"))
    id = published(ann)
    simulate(only: [], () => {
      were_accepted = tasks.map_index(4, i => {
        reply = match i {
          0 | 1 => bo.post_call(Server.shots.fire(id, stray(0)))
          2 => cy.post_call(Server.shots.fire(id, solution()))
          else => ann.post_call(Server.closing.close_early(id))
        }

        expect reply.status() is 200 | 400 | 403
        reply.status() == 200
      })

      expect were_accepted[3] and not (were_accepted[0] and were_accepted[1])
      var expected = List<Text>()
      if were_accepted[2] { expected.push("1 cy 1 4") }
      if were_accepted[0] or were_accepted[1] { expected.push("0 bo 1 1") }
      expect ann.send(Server.results.of(id)).entries.map(summary) == expected
    })
  })
}

fn summary(it: Entry) -> Text { "{it.place else 0} {it.player} {it.shots} {it.layout.size}" }
