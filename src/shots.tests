import tasks
import server/scenarios { anonymous, wait }
import ../share/grid { Cell }
import ./helpers/players { solution, stray }
import ./helpers/setters { published }
import ./helpers/users { joined }
import ./main { play }
import ./puzzles

with scenarios

test "each shot counts against its player, until one solves the puzzle" {
  play(() => {
    (ann, bo, cy) = (joined("ann"), joined("bo"), joined("cy"))
    id = published(ann)
    cy.send(Server.shots.fire(id, stray(1)))
    bo.send(Server.shots.fire(id, stray(0)))
    bo.send(Server.shots.fire(id, solution()))
    expect bo.send(Server.shots.fire(id, stray(1))) fails e
      and e.message == "You've solved this puzzle, so your score is final."

    expect bo.send(Server.shots.mine(id)).map(shot => shot.layout) == [stray(0), solution()]
    expect bo.send(Server.puzzles.one(id)).standing is :solved(2)
    expect cy.send(Server.puzzles.one(id)).standing is :trying(1)
    posting = ann.send(Server.puzzles.one(id))
    expect posting.standing is :setter and posting.players == 2 and posting.solvers == 1
  })
}

test "a layout that doesn't fit, or has been fired before, is refused and costs nothing" {
  play(() => {
    (id, bo) = (published(joined("ann")), joined("bo"))
    bo.send(Server.shots.fire(id, stray(0) + stray(1)))
    expect bo.send(Server.shots.fire(id, stray(1) + stray(0))) fails e
      and e.message == "You've already fired that layout, as shot 1."
    expect bo.send(Server.shots.fire(id, stray(5))) fails e
      and e.message == "A mirror is off the bench."
    expect bo.send(Server.shots.fire(id, [])) fails e
      and e.message == "Place a part before you fire."
    extra = Part { cell: Cell(0, 3), kind: :delay, slant: :rising }
    expect bo.send(Server.shots.fire(id, solution() + [extra])) fails e
      and e.message == "That uses more delay blocks than this bench supplies."
    expect bo.send(Server.puzzles.one(id)).standing is :trying(1)
  })
}

test "turning a delay block doesn't make a new layout, though turning a mirror does" {
  play(() => {
    (id, bo) = (published(joined("ann")), joined("bo"))
    delay = Part { cell: Cell(2, 0), kind: :delay, slant: each(:rising, :falling) }
    bo.send(Server.shots.fire(id, stray(0) + [delay]))
    expect bo.send(Server.shots.fire(id, stray(0) + [turned(delay)])) fails e
      and e.message == "You've already fired that layout, as shot 1."
    bo.send(Server.shots.fire(id, [turned(stray(0)[0]), delay]))
    expect bo.send(Server.puzzles.one(id)).standing is :trying(2)
  })
}

fn turned(part: Part) -> Part {
  Part { ..part, slant: if part.slant is :rising { :falling } else { :rising } }
}

test "a setter, a visitor and a latecomer can't fire" {
  play(() => {
    (ann, bo) = (joined("ann"), joined("bo"))
    id = published(ann)
    firing = Server.shots.fire(id, solution())
    expect ann.send(firing) fails e and e.message == "You can't play your own puzzle."
    expect anonymous().send(firing) fails e and e.kind is :signed_out
    wait(59m)
    bo.send(Server.shots.fire(id, stray(0)))
    wait(1m)
    expect bo.send(firing) fails e and e.message == "This puzzle has closed."
  })
}

test "shots that are fired at once are each counted, and none follows a solution" {
  play(() => {
    (id, bo) = (published(joined("ann")), joined("bo"))
    simulate(only: [], () => {
      layouts = [stray(0), stray(1), solution(), solution() + stray(2)]
      replies = tasks.map_index(4, i => bo.post_call(Server.shots.fire(id, layouts[i])))
      fired = bo.send(Server.shots.mine(id))
      expect fired.size == replies.count(reply => reply.status() == 200)
      expect fired.find_where(shot => shot.layout.size > 1) == fired.size - 1
      expect bo.send(Server.puzzles.one(id)).standing == :solved(fired.size)
    })
  })
}

test "a shot counts once, even if the server crashes or its disk fails" {
  play(() => {
    (id, bo) = (published(joined("ann")), joined("bo"))
    same_call = bo.with_header("idempotency-key", "first-shot")
    _ = simulate(() => same_call.post_call(Server.shots.fire(id, stray(0))))
    same_call.send(Server.shots.fire(id, stray(0)))
    expect bo.send(Server.puzzles.one(id)).standing is :trying(1)
  })
}
