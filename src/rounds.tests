// Adding rounds to a season, and what that stops.
import tasks
import server/scenarios { move_clock, wait }
import ./closing
import ./helpers/contests { new_round, started }
import ./helpers/setters { published }
import ./helpers/users { invited, joined, signed_in }
import ./helpers/wording { runs_to_its_deadline }
import ./main { play }
import ./puzzles
import ./seasons
import ./standings
import ./takedown

with scenarios

fn rounds_of(season_id: Str) -> List<Text> {
  season = signed_in("admin").send(Server.standings.one(season_id))
  season.rounds.map(it => Text("{it.number} {it.title}"))
}

test "rounds are numbered as they're added, and adding one again changes nothing" {
  play(() => {
    (ann, (sam, _), season) = (joined("ann"), invited("sam", :staff), started())
    (older, newer) = (published(ann, "Older"), published(ann, "Newer"))
    expect ann.send(Server.seasons.add_round(season, older)) fails e and e.kind is :forbidden
    for id in [copy newer, copy older, copy newer] {
      sam.send(Server.seasons.add_round(season, id))
    }

    wait(61m)
    sam.send(Server.seasons.add_round(season, newer))
    expect rounds_of(season) == ["1 Newer", "2 Older"]
  })
}

test "a puzzle isn't added once it has closed, its time is up or it's been taken down" {
  play(() => {
    (ann, admin, season) = (joined("ann"), signed_in("admin"), started())
    (early, late, down) = (published(ann), published(ann), published(ann))
    ann.send(Server.closing.close_early(early))
    admin.send(Server.takedown.take_down(down))
    for (id, why) in [
      (early, "This puzzle has closed."),
      (down, "This puzzle has been taken down."),
      ("none", "There's no such puzzle."),
    ] {
      expect admin.send(Server.seasons.add_round(season, id)) fails e and e.message == why
    }

    // The server hasn't yet woken to close it.
    move_clock(1h)
    expect admin.send(Server.seasons.add_round(season, late)) fails e
      and e.message == "This puzzle has closed."
    expect rounds_of(season).is_empty()
  })
}

test "a round runs to its deadline, and its setter can still close another puzzle early" {
  play(() => {
    ann = joined("ann")
    (round, other) = (new_round(started(), ann), published(ann))
    expect ann.send(Server.closing.close_early(round)) fails e and e.message == runs_to_its_deadline
    ann.send(Server.closing.close_early(other))
    wait(59m)
    expect not ann.send(Server.puzzles.one(round)).is_closed
    wait(62s)
    expect ann.send(Server.puzzles.one(round)).is_closed
  })
}

test "a season finishes once each round has closed or been taken down, and then takes no more" {
  play(() => {
    (ann, admin, spring) = (joined("ann"), signed_in("admin"), started())
    first = new_round(spring, ann, "First")
    wait(61m)
    second = new_round(spring, ann, "Second")
    expect admin.send(Server.seasons.finish(spring)) fails e
      and e.message == "A season can't finish while a round is open."
    admin.send(Server.takedown.take_down(second))
    admin.send(Server.seasons.finish(spring))

    summer = started("Summer")
    expect new_round(spring, ann) fails e and e.message == "That season has finished."
    expect admin.send(Server.seasons.add_round(summer, first)) fails e
      and e.message == "This puzzle was a round of another season."
    _ = new_round(summer, ann, "Third")
    expect rounds_of(spring) == ["1 First"] and rounds_of(summer) == ["1 Third"]
  })
}

test "a 31st round is refused, even when one of the 30 has been taken down" {
  play(() => {
    (ann, admin, season) = (joined("ann"), signed_in("admin"), started())
    ids = List.filled_by(31, _ => published(ann))
    for id in ids[..29] { admin.send(Server.seasons.add_round(season, id)) }
    admin.send(Server.takedown.take_down(ids[1]))
    for _ in 0..2 { admin.send(Server.seasons.add_round(season, ids[29])) }
    expect admin.send(Server.seasons.add_round(season, ids[30])) fails e
      and e.message == "A season has up to 30 rounds."
    listed = rounds_of(season)
    expect listed.size == 29 and listed[..2] == ["1 Detour", "3 Detour"]
    expect listed[28] == "30 Detour"
  })
}

test "if a setter closes a puzzle just as staff add it, exactly one of the two succeeds" {
  play(() => {
    (ann, admin, season) = (joined("ann"), signed_in("admin"), started())
    id = published(ann)
    simulate(only: [], () => {
      replies = tasks.map_index(2, i => match i {
        0 => ann.post_call(Server.closing.close_early(id))
        else => admin.post_call(Server.seasons.add_round(season, id))
      })

      statuses = replies.map(reply => reply.status())
      is_closed = ann.send(Server.puzzles.one(id)).is_closed
      expect statuses == if is_closed { [200, 400] } else { [403, 200] }
      expect rounds_of(season).size == if is_closed { 0 } else { 1 }
    })
  })
}

test "if two of the staff add puzzles at the same moment, each is one round with its own number" {
  play(() => {
    (ann, season) = (joined("ann"), started())
    staff = [signed_in("admin"), invited("sam", :staff).0]
    ids = [published(ann), published(ann)]
    simulate(only: [], () => {
      statuses = tasks.map_index(3, i => {
        staff[i % 2].post_call(Server.seasons.add_round(season, ids[i / 2])).status()
      })

      expect statuses == [200, 200, 200] and rounds_of(season) == ["1 Detour", "2 Detour"]
    })
  })
}

test "if a season is finished just as a round is added, exactly one of the two succeeds" {
  play(() => {
    (admin, season) = (signed_in("admin"), started())
    id = published(joined("ann"))
    simulate(only: [], () => {
      replies = tasks.map_index(2, i => match i {
        0 => admin.post_call(Server.seasons.finish(season))
        else => admin.post_call(Server.seasons.add_round(season, id))
      })

      statuses = replies.map(reply => reply.status())
      is_finished = admin.send(Server.standings.one(season)).finished_at is not none
      expect statuses == if is_finished { [200, 400] } else { [400, 200] }
      expect rounds_of(season).size == if is_finished { 0 } else { 1 }
    })
  })
}
