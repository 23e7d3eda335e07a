// These read back what the page shows of a shot. A square is 40 units wide, so A1's middle is
// 20,20.
import test_tabs { BrowserTab, css }
import server/scenarios { wait }
import ../share/light { worst_tangle }
import ../share/outcome { detour }
import ./helpers/setters { drafted }
import ./helpers/users { joined }
import ./main { play }

with scenarios, test_tabs

const looped = `
  > N Z D T
  . \ N . /
  . # Z \ .
  . . \ / .
  `

fn tab_showing(picture: Str) -> BrowserTab {
  ann = joined("ann")
  ann.open_tab("/workshop/{drafted(ann, picture)}")
}

// Each line's shade and its two ends.
fn beams(tab: BrowserTab) -> List<Text> {
  lines = List.filled_by(tab.count(css(".beam")), i => {
    line = css(".beam:nth-of-type({i + 1})")
    ["class", "x1", "y1", "x2", "y2"].map(name => tab.attribute(line, name) else "").join(" ")
  })

  lines.sorted()
}

test "every piece is drawn along its route, in the shade for its strength" {
  play(() => {
    expect beams(tab_showing(detour)) == [
      "beam shade-0 20 20 60 20",
      "beam shade-1 140 20 180 20",
      "beam shade-1 180 60 180 20",
      "beam shade-1 60 20 140 20",
      "beam shade-1 60 20 60 60",
      "beam shade-1 60 60 180 60",
    ]
  })
}

test "at tick 4, one half waits in the delay block while the other passes it" {
  play(() => {
    tab = tab_showing(detour)
    tab.type("Time", "4")
    expect tab.is_visible("Tick 4 of 6") and tab.count(css(".glow")) == 0
    expect beams(tab).size == 4 and beams(tab).has("beam shade-1 60 60 140 60")
    expect tab.count(css(`.spark.held[cx="140"][cy="20"]`)) == 1
    expect tab.count(css(`.spark[cx="140"][cy="60"]`)) == 1 and tab.count(css(".spark")) == 2
  })
}

test "a replay runs from the laser to the end" {
  play(() => {
    tab = tab_showing(detour)
    tab.click("Replay")
    wait(370ms)
    expect tab.is_visible("Tick 2 of 6")
    wait(1s)
    expect tab.is_visible("Tick 6 of 6") and tab.count(css(".glow")) == 1
    expect tab.is_visible("Replay") and tab.count(css(".spark")) == 0
  })
}

test "on a practice bench, only a solution leaves the target glowing" {
  play(() => {
    tab = joined("bo").open_tab("/learn?lesson=delay")
    expect tab.is_visible("Too few pieces") and tab.is_visible("Target, from A3")
    expect tab.count(css(".glow")) == 0
    tab.click("Show me")
    wait(3s)
    expect tab.is_visible("All beams at once!") and tab.count(css(".glow")) == 1
  })
}

test "in the workshop, light that arrives without solving the bench leaves no glow" {
  (picture, verdict) =
    each((detour.replace("D", "."), "Out of step"), (Text(looped), "Caught in a loop"))
  play(() => {
    tab = tab_showing(picture)
    expect tab.is_visible(verdict) and tab.count(css(".glow")) == 0
  })
}

test "a loop and each loss are marked where they happen" {
  play(() => {
    tab = tab_showing(looped)
    expect tab.count(css(`[transform="translate(100 100)"] .loop-mark`)) == 1
    expect tab.count(css(`[transform="translate(100 -20)"] .loss-mark`)) == 1
    expect tab.count(css(`[transform="translate(60 100)"] .loss-mark`)) == 1
  })
}

test "the report has each piece's fate, tick and strength, and the energy adds up" {
  play(() => {
    tab = tab_showing(looped)
    expect tab.texts(css(".pieces td")).join("|")
      == [
        "Off the north edge|3|1/4",
        "Obstacle at B3|5|1/8",
        "Target, from D1|6|1/4",
        "Target, from E2|6|1/4",
        "In a loop at C3|8|1/16",
        "Obstacle at B3|9|1/16",
      ].join("|")
    expect tab.texts(css(".energy dd")) == ["1/2", "7/16", "1/16"]
    for (fate, width) in [("delivered", "50%"), ("lost", "43.75%"), ("circling", "6.25%")] {
      expect tab.attribute(css(".bar .{fate}"), "style")?.contains(width) == true
    }

    expect tab.is_visible("1/16 of the pulse is still going round.")
  })
}

test "picking a piece shows its whole route" {
  play(() => {
    tab = tab_showing(detour)
    tab.click("Target, from E2")
    expect tab.attribute(css(".route"), "points") == "20,20 60,20 60,60 180,60 180,20"
    tab.click("Target, from E2")
    expect tab.count(css(".route")) == 0
  })
}

test "the report follows the setter's changes, and says what's wrong" {
  play(() => {
    tab = tab_showing(detour)
    expect tab.is_visible("2 pieces arrived on tick 6, each with 1/2 of the pulse.")
    expect tab.texts(css(".energy dd")) == ["All", "0", "0"]
    tab.click("Splitter")
    tab.click("C1: empty")
    expect tab.is_visible("They arrived together, but range from 1/4 to 1/2 of the pulse.")
    tab.click("More ticks per delay block")
    expect tab.is_visible("The first piece arrived on tick 6, and the last on tick 7.")
    tab.click("More pieces at the target")
    expect tab.is_visible("The target needs 3 pieces, and got 2.")
  })
}

test "the worst known tangle is reported a page at a time" {
  set_time_limit(120s)
  play(() => {
    tab = tab_showing(worst_tangle)
    expect tab.is_visible("Caught in a loop") and tab.has_text(css(".report"), "2,688")
    expect tab.count(css(".piece")) == 25
  })
}

test "each part is drawn in its square, the way that it faces" {
  play(() => {
    tab = tab_showing(`
      . v . T
      / \ . .
      Z N . #
      . . D .
      `)
    for (x, y, shape) in [
      (60, 20, `.laser[transform="rotate(90)"]`),
      (20, 60, ".mirror.rising"),
      (60, 60, ".mirror.falling"),
      (20, 100, ".splitter .rising"),
      (60, 100, ".splitter .falling"),
      (140, 100, ".obstacle"),
    ] {
      expect tab.count(css("[transform='translate({x} {y})'] {shape}")) == 1
    }

    tab.click("More ticks per delay block")
    expect tab.texts(css(`[transform="translate(100 140)"] .delay`)) == ["+3"]
  })
}
