import server/scenarios { kill, start, wait }
import ./helpers/contests { new_round, play_on, spring_begun, started, written }
import ./helpers/players { solve_in_order }
import ./helpers/setters { published }
import ./helpers/users { id_of, joined, signed_in }
import ./main { play }
import ./people
import ./seasons
import ./takedown

with scenarios

fn table_of(season: Str) -> List<Text> {
  signed_in("admin").send(Server.standings.one(season)).rows.map(it => {
    crown = if it.is_champion { "*" } else { "" }
    Text("{it.place} {it.player}{crown} {it.total} {it.firsts}: {written(it.cells)}")
  })
}

test "a round scores once it closes, with the shots that were fired before it was added" {
  play(() => {
    season = spring_begun()
    expect table_of(season).is_empty()
    wait(61m)
    expect table_of(season)
      == ["1 di 10 1: 10", "2 bo 8 0: 8", "2 cy 8 0: 8", "4 ed 5 0: 5", "5 flo 0 0: 0"]
  })
}

test "the table is the same after a restart, a disabling, and any puzzle that isn't its round" {
  expected: List<Text> = [
    "1 cy 18 1: 8 10 Set",
    "2 ed 16 1: (5) 6 10",
    "3 bo 16 0: 8 Set 8",
    "4 di 15 1: 10 (0) 5",
    "5 ann 14 0: Set 8 6",
    "6 flo 0 0: 0 - -",
  ]

  play(() => {
    (season, admin) = (spring_begun(), signed_in("admin"))
    _ = play_on(season)
    expect table_of(season) == expected
    kill()
    start([])
    expect table_of(season) == expected
    admin.send(Server.people.set_disabled(id_of(admin, "flo"), true))
    expect table_of(season) == expected
    solve_in_order(published(admin), "ann di")
    wait(61m)
    expect table_of(season) == expected

    admin.send(Server.seasons.finish(season))
    solve_in_order(new_round(started("Summer"), admin), "ann di")
    wait(61m)
    expect table_of(season) == [Text("1 cy* 18 1: 8 10 Set")] + expected[1..]
  })
}

test "a round that's taken down scores nothing, which can change a finished season's champion" {
  play(() => {
    (season, admin) = (spring_begun(), signed_in("admin"))
    second = play_on(season)
    fourth = new_round(season, admin, "Night")
    solve_in_order(fourth, "flo")
    admin.send(Server.takedown.take_down(fourth))
    admin.send(Server.seasons.finish(season))
    wait(61m)
    expect table_of(season)[0] == "1 cy* 18 1: 8 10 Set"

    admin.send(Server.takedown.take_down(second))
    expect table_of(season) == [
      "1 bo* 16 0: 8 8",
      "2 di 15 1: 10 5",
      "2 ed 15 1: 5 10",
      "4 cy 8 0: 8 Set",
      "5 ann 6 0: Set 6",
      "6 flo 0 0: 0 -",
    ]
    expect admin.send(Server.standings.one(season)).rounds.map(it => it.number) == [1, 3]
    for reply in [
      admin.post_call(Server.standings.one(season)),
      admin.post_call(Server.standings.current()),
    ] {
      expect reply.contains("Dusk") and not reply.contains("Noon") and not reply.contains("Night")
    }
  })
}

test "someone who only fired at a round that's been taken down has no row" {
  play(() => {
    (season, admin, _) = (started(), signed_in("admin"), joined("bo"))
    id = new_round(season, admin)
    solve_in_order(id, "bo")
    wait(61m)
    admin.send(Server.takedown.take_down(id))
    expect table_of(season).is_empty()
  })
}

test "the cells follow the rounds' numbers, whichever was published or closed first" {
  play(() => {
    (season, admin, _, _) = (started(best: 1), signed_in("admin"), joined("bo"), joined("cy"))
    ids = [published(admin), published(admin, open_for: :day), published(admin)]
    for id in ids.reversed() { admin.send(Server.seasons.add_round(season, id)) }
    for i, order in ["bo cy", "cy bo", "bo"] { solve_in_order(ids[i], order) }
    wait(61m)
    expect table_of(season) == ["1 bo 10 2: 10 (10)", "2 cy 8 0: - 8"]
    wait(23h)
    expect table_of(season) == ["1 bo 10 2: 10 (8) (10)", "2 cy 10 1: - 10 (8)"]
  })
}

// Two admins stand in for members who were given one name before that was refused.
test "accounts that share a name each have their own row and total" {
  play(() => {
    kill()
    start(["ADMIN_EMAIL=second@example.com"])
    season = started()
    solve_in_order(new_round(season, joined("ann")), "second admin")
    wait(61m)
    expect table_of(season) == ["1 Admin 10 1: 10", "2 Admin 8 0: 8"]
    rows = signed_in("second").send(Server.standings.one(season)).rows
    expect rows.map(it => it.is_mine) == [true, false]
  })
}
