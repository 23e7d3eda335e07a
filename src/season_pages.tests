// Scenes in which people read a season, and staff run one.
import test_tabs { css }
import server/scenarios { anonymous, becomes_true, wait }
import ./helpers/contests { new_round, started }
import ./helpers/players { solution, stray }
import ./helpers/setters { published }
import ./helpers/users { invited, joined, signed_in }
import ./main { play }
import ./seasons
import ./shots
import ./standings

with scenarios, test_tabs

test "staff start, retitle and finish a season, and a member's page follows with no buttons" {
  play(() => {
    (member, staff) = (joined("ann").open_tab("/"), invited("sam", :staff).0.open_tab("/seasons"))
    member.click("Seasons")
    expect member.has_text(css(".empty"), "No season has started yet.")
    expect member.count(css("main button")) == 0

    staff.click("Start a season")
    staff.type("Title", "Sprang")
    staff.type("Best rounds that count", "2")
    staff.click("Start")
    expect staff.texts(css("main header button")) == ["Retitle", "Finish the season"]
    staff.click("Retitle")
    staff.type("Title", "Spring")
    staff.click("Save")
    expect staff.count(css("dialog form")) == 0

    for target in ["Finish the season", "Cancel"] { staff.click(target) }
    wait(5s)
    expect member.texts(css("hgroup > *")) == ["Spring", "This season is running."]
    expect member.count(css("main button")) == 0
    for target in ["Finish the season", "Finish it"] { staff.click(target) }
    expect staff.texts(css("main header button")) == ["Retitle", "Start a season"]
    wait(5s)
    expect member.has_text(css(".byline"), "This season finished")
    expect member.texts(css(".finished-seasons a")) == ["Spring"]
    expect member.count(css("main button")) == 0
  })
}

test "retitling a finished season renames its rounds, and not a later season with its title" {
  play(() => {
    (ann, admin, first) = (joined("ann"), signed_in("admin"), started("Spring"))
    _ = new_round(first, ann)
    wait(61m)
    admin.send(Server.seasons.finish(first))
    _ = started("Spring")
    member = joined("bo").open_tab("/")
    expect member.texts(css(".tile .round")) == ["Round 1 of Spring"]

    staff = admin.open_tab("/seasons/{first}")
    staff.click("Retitle")
    staff.type("Title", "Winter")
    staff.click("Save")
    wait(5s)
    expect member.texts(css(".tile .round")) == ["Round 1 of Winter"]
    member.click("Seasons")
    expect member.texts(css("hgroup > *")) == ["Spring", "This season is running."]
    expect member.texts(css(".finished-seasons a")) == ["Winter"]
  })
}

test "the form for a new season says what's wrong with it" {
  (title, best, why): (Text, Str, Str) = each(
    (" ", "2", "Enter a title of up to 60 characters."),
    ("x".repeat(61), "2", "Enter a title of up to 60 characters."),
    ("Spring", "0", "Count from 1 to 30 rounds."),
    ("Spring", "31", "Count from 1 to 30 rounds."),
  )

  play(() => {
    tab = signed_in("admin").open_tab("/seasons")
    tab.click("Start a season")
    tab.type("Title", title)
    tab.type("Best rounds that count", best)
    tab.click("Start")
    expect tab.is_visible(why) and scenarios.stored_rows("seasons").is_empty()
  })
}

test "staff are told that a season can't finish while a round is open" {
  play(() => {
    _ = new_round(started(), joined("ann"))
    tab = signed_in("admin").open_tab("/seasons")
    for target in ["Finish the season", "Finish it"] { tab.click(target) }
    expect tab.is_visible("A season can't finish while a round is open.")
  })
}

test "a late answer about finishing one season doesn't finish the next" {
  play(() => {
    (admin, spring) = (signed_in("admin"), started())
    tab = admin.open_tab("/seasons")
    tab.click("Finish the season")
    admin.send(Server.seasons.finish(spring))
    summer = started("Summer")
    if each(true, false) { tab.click("Finish it") } else { wait(5s) }
    expect not tab.is_visible("Finish it")
    expect admin.send(Server.standings.one(summer)).finished_at is none
  })
}

test "a season's page explains the scoring, and lists its rounds with how the reader stands" {
  play(() => {
    (ann, bo, season) = (joined("ann"), joined("bo"), started(best: 3))
    _ = new_round(season, ann, "Past")
    wait(61m)
    bo.send(Server.shots.fire(new_round(season, ann, "Won"), solution()))
    missed = new_round(season, ann, "Missed")
    bo.send(Server.shots.fire(missed, stray(0)))
    _ = new_round(season, bo, "Own")

    tab = bo.open_tab("/seasons/{season}")
    expect tab.texts(css(".rounds a"))
      == ["Round 2: Won", "Round 3: Missed", "Round 4: Own", "Round 1: Past"]
    expect tab.texts(css(".rounds .badge"))
      == ["Solved in 1 shot", "1 shot fired", "Your puzzle", "Not tried"]
    times = tab.texts(css(".rounds small"))
    expect times[3].starts_with("Closed Mar 1, 2027, 10:00")
    expect times[0].starts_with("Closes Mar 1, 2027, 11:01")
    for words in ["10, 8, 6, 5, 4, 3 and 2 points", "any other solver earns 1", "best 3 rounds"] {
      expect tab.has_text(css(".scoring"), words)
    }

    tab.click("Round 3: Missed")
    expect tab.address() == "/puzzles/{missed}"
    expect not anonymous().open_tab("/seasons/{season}").received_text().contains("Spring")
  })
}

test "on a phone, open rounds are above the table, soonest first, and move below as they close" {
  set_time_limit(120s)
  play(() => {
    (ann, bo, season) = (joined("ann"), joined("bo"), started())
    for title in ["Dawn", "Noon"] {
      bo.send(Server.shots.fire(new_round(season, ann, title), solution()))
    }

    wait(61m)
    signed_in("admin").send(Server.seasons.add_round(season, published(ann, "Slow", :week)))
    bo.send(Server.shots.fire(new_round(season, ann, "Quick"), solution()))
    tab = bo.open_tab(each("/seasons", "/seasons/{season}"))
    tab.resize(390, 800)
    expect tab.texts(css(".open-rounds a")) == ["Round 4: Quick", "Round 3: Slow"]
    expect tab.texts(css(".open-rounds .badge")) == ["Solved in 1 shot", "Not tried"]
    times = tab.texts(css(".open-rounds small"))
    expect times[0].starts_with("Closes Mar 1, 2027, 11:01")
    expect times[1].starts_with("Closes Mar 8, 2027, 10:01")
    expect tab.texts(css(".closed-rounds a")) == ["Round 1: Dawn", "Round 2: Noon"]

    boxes = [".open-rounds", ".season-table", ".closed-rounds"].map(it => tab.bounding_box(css(it)))
    for i in 0..2 { expect boxes[i].y + boxes[i].height <= boxes[i + 1].y }
    expect not tab.overflows_horizontally(css("html"))

    wait(1h)
    expect becomes_true(5s, () => tab.texts(css(".open-rounds a")) == ["Round 3: Slow"])
    expect tab.texts(css(".closed-rounds a"))
      == ["Round 1: Dawn", "Round 2: Noon", "Round 4: Quick"]
  })
}

test "a season's page has a list of open rounds only while one is open" {
  play(() => {
    ann = joined("ann")
    _ = new_round(started(), ann)
    tab = ann.open_tab("/seasons")
    expect tab.texts(css("main h2")) == ["Open rounds", "Table", "Closed rounds", "Scoring"]
    expect tab.texts(css(".closed-rounds p")) == ["No round has closed yet."]
    wait(61m)
    expect tab.texts(css("main h2")) == ["Table", "Closed rounds", "Scoring"]
    expect tab.count(css(".closed-rounds p")) == 0
  })
}

test "finished seasons are listed twelve at a time, and each has its own page" {
  play(() => {
    admin = signed_in("admin")
    for i in 1..=13 { admin.send(Server.seasons.finish(started("No. {i}"))) }
    tab = joined("ann").open_tab("/seasons")
    expect tab.texts(css("h1")) == ["No. 13"]
    expect tab.texts(css(".finished-seasons a")) == List.filled_by(12, i => Text("No. {13 - i}"))
    tab.click("Older seasons")
    expect tab.texts(css(".finished-seasons a")) == ["No. 1"]
    tab.click("No. 1")
    expect tab.texts(css("h1")) == ["No. 1"] and tab.is_visible("This season has no rounds.")
  })
}
