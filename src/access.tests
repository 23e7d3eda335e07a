import calls { Seen }
import server/access_test { Customer }
import server/scenarios { TestClient, anonymous }
import server/two_worlds
import ../share/outcome { detour }
import ../share/sketch
import ./drafts { Design }
import ./helpers/contests { new_round, started }
import ./helpers/players { stray }
import ./helpers/setters { drafted, original, published, seen_draft, seen_version, with_spares }
import ./helpers/users { invited, joined, signed_in }
import ./main { play }
import ./people
import ./puzzles
import ./shots

// Whatever its secret is, each test here tries every export, with arguments that it makes up. It
// can't make up a valid bench, or the version that a draft has, and would leave the exports that
// take those untested. So each scene has someone make such a call, for the test to learn from.
fn demonstrate_keep(person: TestClient, design: Design = original()) -> Text {
  person.send(Server.drafts.keep(design))
}

fn demonstrate_delete(person: TestClient, draft_id: Str) {
  person.send(Server.drafts.delete(draft_id, seen_version(person, draft_id)))
}

// This fails if a user can see or change what's another's, or use what's only for staff. It finds
// each export by itself. What the app is meant to share is listed here.
test "each route keeps users apart" with scenarios {
  set_time_limit(5m)
  access_test.run(play, set_up_users, [
    :shared("/_calls/account/join"),
    :shared("/_calls/reset/*"),
    :shared("/_calls/puzzles/open"),
    :shared("/_calls/puzzles/closed"),
    :shared("/_calls/puzzles/one"),
    :shared("/_calls/standings/*"),
    :shared_input("/_calls/shots/* /_calls/results/of /_calls/drafts/copy_puzzle", "id"),
  ])
}

// The test above lets a `:shared` route send anything. This one plays a scene twice, changing only
// a secret, and fails if any route then sends an outsider something different.
test "only staff can tell what a member's email address is" with scenarios {
  set_time_limit(5m)
  two_worlds.run(play, worlds => {
    (admin, (bo, _)) = (signed_in("admin"), invited("bo"))
    _ = worlds.secretly_either(
      owner: admin,
      outsiders: [bo, anonymous()],
      () => admin.post_call(Server.people.invite("Ann", "ann@example.com", :member)),
      () => admin.post_call(Server.people.invite("Ann", "amy@example.com", :member)),
    )
    demonstrate_delete(bo, demonstrate_keep(bo))
  })
}

test "while a puzzle is open, nobody else can tell how a player solved it" with scenarios {
  set_time_limit(5m)
  is_round = each(false, true)
  two_worlds.run(play, except: ["POST /_calls/closing/close_early"], worlds => {
    (ann, bo, cy) = (joined("ann"), joined("bo"), joined("cy"))
    id = if is_round { new_round(started(), ann) } else { published(ann) }
    _ = worlds.secretly_either(
      owner: bo,
      outsiders: [ann, copy cy, signed_in("admin"), anonymous()],
      () => bo.post_call(Server.shots.fire(id, players.solution())),
      () => bo.post_call(Server.shots.fire(id, players.solution() + stray(0))),
    )
    cy.send(Server.shots.fire(id, players.solution()))
    _ = demonstrate_keep(cy)
  })
}

// One miss is a single mirror that no light touches. The other has three parts, and is two ticks
// from a solution.
test "while a puzzle is open, nobody else can tell one miss from another" with scenarios {
  set_time_limit(5m)
  two_worlds.run(play, except: ["POST /_calls/closing/close_early"], worlds => {
    (ann, bo, cy) = (joined("ann"), joined("bo"), joined("cy"))
    (id, near) = (published(ann), players.solution().filter(part => part.kind is not :delay))
    _ = worlds.secretly_either(
      owner: bo,
      outsiders: [ann, copy cy, signed_in("admin"), anonymous()],
      () => bo.post_call(Server.shots.fire(id, stray(0))),
      () => bo.post_call(Server.shots.fire(id, near)),
    )
    expect bo.send(Server.shots.mine(id)).size == 1

    // Guessing Bo's layout mustn't be refused as a repeat.
    for guess in [stray(0), near] { cy.send(Server.shots.fire(id, guess)) }
    _ = demonstrate_keep(cy)
  })
}

test "while a puzzle is open, nobody else can tell how its setter solved it" with scenarios {
  set_time_limit(5m)
  two_worlds.run(play, worlds => {
    (ann, bo) = (joined("ann"), joined("bo"))
    draft_id = drafted(ann, detour)
    seen = seen_version(ann, draft_id)
    var other = copy seen.value
    other.design.setup = with_spares(sketch.read(detour.replace(". D", "D .")))

    _ = worlds.secretly_either(
      owner: ann,
      outsiders: [copy bo, signed_in("admin"), anonymous()],
      () => ann.post_call(Server.drafts.save(draft_id, seen, seen.value)),
      () => ann.post_call(Server.drafts.save(draft_id, seen, other)),
    )
    expect bo.send(Server.drafts.save(draft_id, seen, other)) fails _
    expect bo.send(Server.drafts.delete(draft_id, seen)) fails _
    expect bo.send(Server.puzzles.publish(draft_id, Seen.of(seen.value.design), :day)) fails _
    demonstrate_delete(bo, demonstrate_keep(bo, other.design))
    id = ann.send(Server.puzzles.publish(draft_id, seen_draft(ann, draft_id), :day))
    bo.send(Server.shots.fire(id, players.solution()))
    expect bo.send(Server.drafts.copy_puzzle(id)) fails _
  })
}

// List what a lower role may use after `except`, so that a route that's added later is refused too.
const only_for_admins = """
  /_calls/people/* except /_calls/people/list /_calls/people/invite /_calls/people/withdraw
  /_calls/people/set_disabled
  """

// This is called for each of two users, on one server. If the test can't make an export work, it
// prints a line to add here, and a release waits for that.
fn set_up_users(name: Str) -> Customer {
  (user, signed_out, admin) = (joined(name), joined("old-{name}"), signed_in("admin"))
  expect signed_out.post("/_calls/sign_out", "").status() == 204
  ((clerk, _), (leaver, leaver_id)) =
    (invited("clerk-{name}", :staff), invited("left-{name}", :staff))
  _ = (drafted(user, detour, "{name}'s draft"), published(user))
  _ = demonstrate_keep(user, Design { ..original(), title: "{name}'s kept work" })
  user.send(Server.shots.fire(published(admin), stray(0)))
  Customer {
    people: [user],
    staff: [copy admin, copy clerk],  // They may see every user's data.
    staff_only: ["/_calls/people/*", "/_calls/seasons/*", "/_calls/takedown/*"],
    refused: [(signed_out, "/_calls/account/my_name"), (clerk, only_for_admins)],
    leavers: [(leaver, admin.new_call(Server.people.set_disabled(leaver_id, true)))],
  }
}
