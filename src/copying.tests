// Copying a puzzle to the workshop, by calls to the server.
import tasks
import server/scenarios { TestClient, anonymous, kill, start, wait }
import ../share/outcome { detour }
import ./closing
import ./drafts { Design }
import ./helpers/players { solution, stray }
import ./helpers/setters {
  add_drafts, designs_of, drafted, original, published_original, save_design,
}
import ./helpers/users { invited, joined, signed_in }
import ./helpers/wording { not_closed, workshop_is_full }
import ./main { play }
import ./puzzles
import ./results
import ./shots
import ./takedown

with scenarios

fn copied(person: TestClient, id: Str) -> Text { person.send(Server.drafts.copy_puzzle(id)) }

test "a setter's copy of their open puzzle has all of it, and outlasts a restart" {
  play(() => {
    ann = joined("ann")
    id = published_original(ann)
    posting = ann.send(Server.puzzles.one(id))
    wait(1m)
    _ = copied(ann, id)
    kill()
    start([])
    expect designs_of(ann) == [original()]
    expect ann.send(Server.puzzles.one(id)) == posting
  })
}

test "nobody else can copy a puzzle until it closes, even if they've solved it" {
  play(() => {
    (ann, (bo, _)) = (joined("ann"), invited("bo", each(:member, :staff, :admin)))
    id = published_original(ann)
    if each(false, true) { bo.send(Server.shots.fire(id, solution() + stray(0))) }
    expect copied(bo, id) fails e and e.message == not_closed
    if each(false, true) { ann.send(Server.closing.close_early(id)) } else { wait(61m) }
    _ = copied(bo, id)
    expect designs_of(bo) == [original()]
  })
}

test "two copies are two drafts, and whoever made them isn't a player" {
  play(() => {
    (id, bo, cy) = (published_original(joined("ann")), joined("bo"), joined("cy"))
    bo.send(Server.shots.fire(id, solution()))
    wait(61m)
    (first, _) = (copied(cy, id), copied(cy, id))
    edited = Design { ..original(), title: "Twist" }
    save_design(cy, first, edited)
    expect designs_of(cy) == [original(), edited]

    posting = cy.send(Server.puzzles.one(id))
    expect posting.players == 1 and posting.standing is :untried
    expect cy.send(Server.results.of(id)).entries.map(it => it.player) == ["bo"]
  })
}

test "a visitor can't copy a puzzle, and nobody can copy a draft" {
  play(() => {
    ann = joined("ann")
    (id, draft_id) = (published_original(ann), drafted(ann, detour))
    wait(61m)
    expect copied(anonymous(), id) fails e and e.kind is :signed_out
    expect copied(joined("bo"), draft_id) fails e and e.message == "There's no such puzzle."
    expect scenarios.stored_rows("drafts").size == 1
  })
}

test "taking a puzzle down leaves the copies that were made before" {
  play(() => {
    ann = joined("ann")
    id = published_original(ann)
    _ = copied(ann, id)
    signed_in("admin").send(Server.takedown.take_down(id))
    expect designs_of(ann) == [original()]
  })
}

test "of two copies and a new draft at once, only one gets the last of the 50 places" {
  play(() => {
    ann = joined("ann")
    id = published_original(ann)
    add_drafts(ann, 49)
    simulate(only: [], () => {
      replies = tasks.map_index(3, i => match i {
        0 => ann.post_call(Server.drafts.create("Another"))
        else => ann.post_call(Server.drafts.copy_puzzle(id))
      })

      expect replies.count(reply => reply.status() == 200) == 1
      expect replies.count(reply => reply.contains(workshop_is_full)) == 2
      expect designs_of(ann).size == 50
    })

    ann.send(Server.closing.close_early(id))
    _ = copied(joined("bo"), id)
  })
}

test "one request makes one draft, even if it's repeated after a crash or a failed disk" {
  play(() => {
    ann = joined("ann")
    id = published_original(ann)
    same_call = ann.with_header("idempotency-key", "first-copy")
    _ = simulate(() => same_call.post_call(Server.drafts.copy_puzzle(id)))
    draft_id = copied(same_call, id)
    expect ann.send(Server.drafts.list()).map(own => own.id) == [draft_id]
  })
}
