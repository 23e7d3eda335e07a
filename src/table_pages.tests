// Scenes that read back a season's table.
import test_tabs { BoundingBox, BrowserTab, css }
import server/scenarios { becomes_true, kill, start, wait }
import ../share/term { Term }
import ./helpers/contests { new_round, play_on, spring_begun, started }
import ./helpers/players { solution, solve_in_order, stray }
import ./helpers/setters { published }
import ./helpers/users { joined, signed_in }
import ./main { play }
import ./seasons
import ./shots
import ./takedown

with scenarios, test_tabs

fn rows_of(tab: BrowserTab) -> List<Text> {
  width = tab.count(css(".season-table th"))
  tab.texts(css(".season-table td")).chunks(width).map(cells => cells.join("|"))
}

test "a page that's already open shows the table once a round's deadline comes" {
  play(() => {
    _ = spring_begun()
    tab = signed_in("cy").open_tab("/seasons")
    expect tab.is_visible("Players appear here once a round that they fired at has closed.")
    expect tab.count(css(".place")) == 0 and not tab.is_visible("Find my row")
    wait(1h)
    expect becomes_true(5s, () => tab.count(css(".place")) > 0)
    expect rows_of(tab)
      == ["1|di|10|1|10", "2|bo|8|0|8", "2|cy (you)|8|0|8", "4|ed|5|0|5", "5|flo|0|0|0"]
    expect tab.texts(css("#my-row")) == ["cy (you)"] and tab.count(css(".champions")) == 0
  })
}

test "the table strikes through what doesn't count, and follows a finish and a takedown" {
  play(() => {
    (season, admin) = (spring_begun(), signed_in("admin"))
    second = play_on(season)
    tab = admin.open_tab("/seasons/{season}")
    expect tab.texts(css(".season-table th")).join("|")
      == "Place|Player|Total|First places|Round 1|Round 2|Round 3"
    expect rows_of(tab) == [
      "1|cy|18|1|8|10|Set",
      "2|ed|16|1|5|6|10",
      "3|bo|16|0|8|Set|8",
      "4|di|15|1|10|0|5",
      "5|ann|14|0|Set|8|6",
      "6|flo|0|0|0|–|–",
    ]
    expect tab.texts(css(".season-table s")) == ["5", "0"]

    for target in ["Finish the season", "Finish it"] { tab.click(target) }
    expect tab.texts(css(".champions")) == ["Champion: cy"]
    admin.send(Server.takedown.take_down(second))
    wait(5s)
    expect tab.texts(css(".champions")) == ["Champion: bo"]
    expect tab.texts(css(".rounds a")) == ["Round 1: Dawn", "Round 3: Dusk"]
    expect tab.texts(css(".season-table th"))[4..] == ["Round 1", "Round 3"]
    expect rows_of(tab)[..3] == ["1|bo|16|0|8|8", "2|di|15|1|10|5", "2|ed|15|1|5|10"]
    expect tab.count(css(".season-table s")) == 0
  })
}

test "a round that closes after a later one gets its column between the others, with no reload" {
  set_time_limit(120s)
  play(() => {
    (season, ann, bo, _) = (started(best: 2), joined("ann"), joined("bo"), joined("cy"))
    for (term, order) in [(Term.hour, "bo cy"), (:day, "cy bo"), (:hour, "cy")] {
      id = published(ann, open_for: term)
      signed_in("admin").send(Server.seasons.add_round(season, id))
      solve_in_order(id, order)
    }

    tab = bo.open_tab("/seasons")
    wait(61m)
    expect tab.texts(css(".season-table th"))[4..] == ["Round 1", "Round 3"]
    expect rows_of(tab) == ["1|cy|18|1|8|10", "2|bo (you)|10|1|10|–"]
    wait(23h)
    expect tab.texts(css(".season-table th"))[4..] == ["Round 1", "Round 2", "Round 3"]
    expect rows_of(tab) == ["1|cy|20|2|8|10|10", "2|bo (you)|18|1|10|8|–"]
    expect tab.texts(css(".season-table s")) == ["8"]
    expect tab.texts(css(".season-table tbody tr:first-child s")) == ["8"]
  })
}

test "everyone in first place is named as champion, unless nobody has a point" {
  (layout, named) =
    each((solution(), "Champions: bo, cy"), (stray(0), "Nobody scored, so there's no champion."))
  play(() => {
    (ann, season) = (joined("ann"), started(best: 1))
    id = new_round(season, ann)
    for name in ["cy", "bo"] { joined(name).send(Server.shots.fire(id, layout)) }
    wait(61m)
    signed_in("admin").send(Server.seasons.finish(season))
    expect ann.open_tab("/seasons").texts(css(".champions")) == [named]
  })
}

// Plays 30 rounds among 200 people. Each "p" solves one round, and the second Admin misses them
// all. The two Admins stand in for members who were given one name before that was refused.
fn play_largest_season() {
  kill()
  start(["ADMIN_EMAIL=second@example.com"])
  (season, setter) = (started(best: 30), joined("ann"))
  (admin, second) = (signed_in("admin"), signed_in("second"))
  ids = List.filled_by(30, _ => published(setter))
  for id in ids {
    admin.send(Server.seasons.add_round(season, id))
    admin.send(Server.shots.fire(id, solution()))
    second.send(Server.shots.fire(id, stray(0)))
  }

  for i in 0..198 {
    name = if i == 0 { "w".repeat(60) } else { "p{i}" }
    joined(name).send(Server.shots.fire(ids[i % 30], solution() + stray(0)))
  }

  wait(61m)
}

// Whether each of these is across the screen's width, and to the right of `from`.
fn are_in_view(boxes: [BoundingBox], from: F64 = 0.0) -> Bool {
  not boxes.is_empty() and boxes.all(box => box.x >= from - 1.0 and box.x + box.width <= 390.0)
}

test "on a phone, a player among 200 finds their row, and reads it across 30 rounds" {
  set_time_limit(5m)
  play(() => {
    play_largest_season()
    tab = signed_in("second").open_tab("/seasons")
    tab.resize(390, 800)
    expect rows_of(tab)[0] == "1|Admin|300|30" + "|10".repeat(30)
    expect tab.count(css("#my-row")) == 0
    tab.click("Find my row")
    expect rows_of(tab).last() == "200|Admin (you)|0|0" + "|0".repeat(30)
    mine = tab.bounding_box(css("#my-row"))
    expect mine.y >= 0.0 and mine.y + mine.height <= tab.bounding_box(css(".shell > header nav")).y
    expect not tab.overflows_horizontally(css("html"))

    // Each round in turn is brought out from under the columns that stay.
    pinned = css(".season-table td:nth-child(-n + 3)")
    expect are_in_view(tab.bounding_boxes(pinned)) and not tab.overflows_horizontally(pinned)
    total = tab.bounding_box(css("tr:has(#my-row) td:nth-child(3)"))
    for round in 1..=30 {
      cell = css("tr:has(#my-row) td:nth-child({round + 4})")
      tab.scroll_by(css("#my-row"), tab.bounding_box(cell).x - total.x - total.width, 0.0)
      expect are_in_view([tab.bounding_box(cell)], from: total.x + total.width)
    }

    expect are_in_view(tab.bounding_boxes(pinned))
  })
}
