import test_tabs { BrowserTab, css }
import server/scenarios { anonymous, wait }
import ../share/bench { Stock }
import ../share/outcome { detour }
import ../share/sketch
import ./closing
import ./drafts
import ./helpers/setters { drafted, published, save_design, seen_draft }
import ./helpers/users { joined, signed_in }
import ./main { play }

with scenarios

test "a bench isn't published until its setter's layout solves it" with test_tabs {
  play(() => {
    ann = joined("ann")
    id = drafted(ann, detour.replace("D", "."))
    expect ann.send(Server.puzzles.publish(id, seen_draft(ann, id), :day)) fails e
      and e.message == "Your own layout has to solve the bench before you can publish it."

    tab = ann.open_tab("/workshop/{id}")
    expect tab.is_disabled("Publish")
    for target in ["Delay", "C1: empty", "Publish", "Publish now"] { tab.click(target) }
    expect tab.address() == "/puzzles/{ann.send(Server.puzzles.open(none)).postings[0].id}"
    expect ann.send(Server.drafts.list()).is_empty()
  })
}

// This is solved with two mirrors, a splitter and no delay block.
const square = `
  > N . \
  . . . .
  . \ . T
  . . . .
  `

fn asked_to_publish(picture: Str, stock: Stock) -> BrowserTab {
  ann = joined("ann")
  id = ann.send(Server.drafts.create("Detour"))
  var setup = sketch.read(picture)
  setup.bench.stock = stock
  save_design(ann, id, Design { title: "Detour", note: "", setup })
  tab = ann.open_tab("/workshop/{id}")
  tab.click("Publish")
  tab
}

test "the dialog for publishing names each kind of part that's used with none to spare"
    with test_tabs {
  (picture, (mirrors, splitters, delays), lacking): (Str, (Int, Int, Int), Str?) = each(
    (square, (4, 1, 0), "no spare splitters"),
    (square, (4, 2, 0), none),
    (square, (2, 2, 1), "no spare mirrors"),
    (detour, (3, 2, 1), "no spare delay blocks"),
    (detour, (2, 1, 1), "no spare mirrors and no spare splitters and no spare delay blocks"),
  )

  play(() => {
    tab = asked_to_publish(picture, Stock { mirrors, splitters, delays })
    why = "Players can see the supply, so it gives away how many you used. Adding spares hides the count."
    added: List<Text> = if lacking is some(kinds) {
      ["Your layout leaves {kinds}. {why}"]
    } else {
      []
    }

    expect tab.texts(css("dialog form p"))[1..] == added
    tab.click("Publish now")
    expect tab.is_visible("Your puzzle is open")
  })
}

test "the dialog for publishing suggests no spares of a part that's at its limit" with test_tabs {
  five_splitters = square + "\nN N N N"
  everything = five_splitters + "\n/ / / /\n/ / / /\n/ / . .\nD D D D\nD D D D"
  (picture, mirrors, lacking, advice): (Text, Int, Str, Str) = each(
    (five_splitters, 3, "no spare splitters", ""),
    (
      five_splitters,
      2,
      "no spare mirrors and no spare splitters",
      " Adding spare mirrors hides their count.",
    ),
    (everything, 12, "no spare mirrors and no spare splitters and no spare delay blocks", ""),
  )

  play(() => {
    tab = asked_to_publish(picture, Stock { mirrors, splitters: 5, delays: 8 })
    why = "Players can see the supply, so it gives away how many you used."
    expect tab.texts(css("dialog .alert")) == ["Your layout leaves {lacking}. {why}{advice}"]
  })
}

test "a draft is published once, by its setter, and only as they saw it" {
  play(() => {
    ann = joined("ann")
    id = drafted(ann, detour)
    seen = seen_draft(ann, id)
    expect joined("bo").send(Server.puzzles.publish(id, seen, :day)) fails e
      and e.kind is :not_found
    save_design(ann, id, Design { ..seen.value, note: "New" })
    expect ann.send(Server.puzzles.publish(id, seen, :day)) fails e
      and e.code == "changed_elsewhere"

    publishing = Server.puzzles.publish(id, seen_draft(ann, id), :day)
    _ = ann.send(publishing)
    expect ann.send(publishing) fails e and e.kind is :not_found
  })
}

test "members see the open puzzles, with the one that closes soonest first" with test_tabs {
  play(() => {
    (ann, bo) = (joined("ann"), joined("bo"))
    expect bo.open_tab("/").has_text(css(".empty"), "No puzzle is open right now.")
    _ = published(ann, "Slow", :three_days)
    _ = published(bo, "Quick", :hour)
    tab = bo.open_tab("/")
    expect tab.texts(css(".tile h3")) == ["Quick", "Slow"]
    expect tab.is_visible("By ann · closes in 2 days")  // What's left is rounded down.
    expect anonymous().send(Server.puzzles.open(none)) fails e and e.kind is :signed_out
  })
}

test "open puzzles are listed twelve at a time, and the links lead to them all" with test_tabs {
  play(() => {
    ann = joined("ann")
    titles = List.filled_by(25, i => Text("No. {i + 1}"))
    for title in titles { _ = published(ann, title) }
    tab = joined("bo").open_tab("/")
    for page in titles.chunks(12) {
      expect tab.texts(css(".tile h3")) == page
      if page.size == 12 { tab.click("More open puzzles") }
    }

    expect not tab.is_visible("More open puzzles")
  })
}

test "a setter has up to 100 puzzles that are open or have closed in the last day" {
  set_time_limit(120s)
  play(() => {
    ann = joined("ann")
    ids = List.filled_by(100, _ => published(ann, open_for: :week))
    id = drafted(ann, detour)
    publishing = Server.puzzles.publish(id, seen_draft(ann, id), :hour)
    expect ann.send(publishing) fails e
      and e.message
        == "You have 100 puzzles that are open or closed in the last day. Publish this one later."
    _ = published(joined("bo"))

    // Closing one doesn't make room at once, or publishing and closing could go on without end.
    ann.send(Server.closing.close_early(ids[0]))
    wait(24h - 1m)
    expect signed_in("ann").send(publishing) fails e and e.kind is :invalid
    wait(1m)
    _ = signed_in("ann").send(publishing)
    expect published(signed_in("ann")) fails e and e.kind is :invalid
  })
}
