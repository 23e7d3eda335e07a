import tasks
import server/scenarios { TestClient, anonymous, kill }
import ./helpers/contests { started }
import ./helpers/users { invited, joined, signed_in }
import ./main { play }
import ./standings

with scenarios

fn titles_of_finished(reader: TestClient, cursor: Text?) -> (List<Text>, Text?) {
  page = reader.send(Server.standings.finished(cursor))
  (page.seasons.map(it => it.title), page.next)
}

test "only staff and admins run a season, and everyone who is signed in can read it" {
  play(() => {
    (ann, (staff, _)) = (joined("ann"), invited("sam", each(:staff, :admin)))
    starting = Server.seasons.start("Sprang", 2)
    expect ann.send(starting) fails e and e.kind is :forbidden
    expect ann.send(Server.standings.current()) is none
    id = staff.send(starting)

    retitling = Server.seasons.retitle(id, Edit.of("Sprang", "Spring"))
    expect ann.send(retitling) fails e and e.kind is :forbidden
    _ = staff.send(retitling)
    expect ann.send(Server.seasons.finish(id)) fails e and e.kind is :forbidden
    expect ann.send(Server.standings.one(id)).finished_at is none
    staff.send(Server.seasons.finish(id))

    kill()
    scenarios.start([])
    season = ann.send(Server.standings.one(id))
    expect season.title == "Spring" and season.best == 2 and season.finished_at is not none
    expect anonymous().send(Server.standings.one(id)) fails e and e.kind is :signed_out
    expect anonymous().send(Server.standings.current()) fails e and e.kind is :signed_out
    expect anonymous().send(Server.standings.finished(none)) fails e and e.kind is :signed_out
    expect ann.send(Server.standings.one("none")) fails e and e.message == "There's no such season."
  })
}

test "a season has a title of up to 60 characters, and counts 1 to 30 rounds" {
  (title, best, status): (Text, Int, Int) = each(
    (" ", 2, 400),
    ("é".repeat(61), 2, 400),
    ("Spring", 0, 400),
    ("Spring", 31, 400),
    ("é".repeat(60), 30, 200),
    ("S", 1, 200),
  )

  play(() => {
    reply =
      signed_in("admin").post("/_calls/seasons/start", "\{\"title\":\"{title}\",\"best\":{best}}")
    expect reply.status() == status
    expect scenarios.stored_rows("seasons").size == if status == 200 { 1 } else { 0 }
  })
}

test "one season runs at a time, and finishing it again changes nothing" {
  play(() => {
    (admin, spring) = (signed_in("admin"), started())
    expect started("Summer") fails e and e.message == "“Spring” is still running. Finish it first."
    admin.send(Server.seasons.finish(spring))
    finished = admin.send(Server.standings.one(spring))
    expect admin.send(Server.standings.current()) == finished

    summer = started("Summer")
    admin.send(Server.seasons.finish(spring))
    expect admin.send(Server.standings.one(spring)) == finished
    expect admin.send(Server.standings.current()) is some(it)
      and it.id == summer
      and it.finished_at is none
  })
}

test "if two of the staff start a season at the same moment, one is running afterwards" {
  play(() => {
    staff = [signed_in("admin"), invited("sam", :staff).0]
    simulate(only: [], () => {
      statuses =
        tasks.map_index(2, i => staff[i].post_call(Server.seasons.start("No. {i}", 2)).status())
      expect statuses.sorted() == [200, 400] and scenarios.stored_rows("seasons").size == 1
    })
  })
}

test "a new title doesn't undo one that its writer hasn't seen" {
  play(() => {
    (admin, id) = (signed_in("admin"), started())
    _ = admin.send(Server.seasons.retitle(id, Edit.of("Spring", "Easter")))
    expect admin.send(Server.seasons.retitle(id, Edit.of("Spring", "Lent"))) fails e
      and e.code == "changed_elsewhere"
  })
}

test "finished seasons are listed twelve at a time, newest first, without the running one" {
  play(() => {
    admin = signed_in("admin")
    titles = List.filled_by(each(12, 13), i => Text("No. {i + 1}"))
    for title in titles { admin.send(Server.seasons.finish(started(title))) }
    _ = started("Running")
    (newest, next) = titles_of_finished(admin, none)
    expect newest == titles.reversed()[..12] and (next is none) == (titles.size == 12)
    if next is not none { expect titles_of_finished(admin, next) == (["No. 1"], none) }
  })
}
