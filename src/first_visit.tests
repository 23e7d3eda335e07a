// The example under "Try it" in README.md, step by step. Change the two together.
import test_tabs { BrowserTab, css, open_tab }
import server/scenarios { checkpoint, wait }
import ./helpers/benches { place }
import ./helpers/users { mailed_code, sign_in_by_form }
import ./main { play }

with scenarios, test_tabs

fn solve(tab: BrowserTab) {
  place(tab, "Splitter", "F4 F4")
  place(tab, "Mirror", "F5 F5 H5")
  place(tab, "Delay", "G4")
}

fn set_puzzle(tab: BrowserTab, title: Str) {
  tab.click("Workshop")
  tab.type("Title", title)
  tab.click("Start building")
  solve(tab)
  expect tab.is_visible("2 pieces arrived on tick 9, each with 1/2 of the pulse.")
  tab.click("Publish")
}

fn play_puzzle(tab: BrowserTab, title: Str) {
  for target in ["Puzzles", title] { tab.click(target) }
  solve(tab)
  tab.click("Fire shot 1")
  expect tab.is_visible("Solved in 1 shot, with 4 parts")
}

test "a newcomer gets from a new server to a ranking, and then to a season's table" {
  set_time_limit(120s)
  play(() => {
    (admin, bo) = (open_tab("/"), open_tab("/", browser: "private"))
    sign_in_by_form(admin, "admin", "a-password")
    set_puzzle(admin, "First light")
    admin.click("Publish now")

    since = checkpoint()
    bo.click("Create an account")
    bo.type("Email", "bo@example.com")
    bo.type("Name", "Bo")
    bo.type("Password", "a-password")
    bo.click("Join")
    bo.type("Code", mailed_code("bo", since))
    bo.click("Join")
    play_puzzle(bo, "First light")

    for target in ["Close early", "Close it"] { admin.click(target) }
    wait(2s)
    expect admin.texts(css(".ranking td")) == ["1", "Bo", "1", "4"]
    expect bo.texts(css(".ranking td")) == ["1", "Bo (you)", "1", "4"]

    for target in ["Seasons", "Start a season"] { admin.click(target) }
    admin.type("Title", "Spring")
    admin.type("Best rounds that count", "1")
    admin.click("Start")
    set_puzzle(admin, "Second light")
    admin.type("Open for", "An hour")
    for target in ["Publish now", "Add to the season", "Add it", "Seasons"] { admin.click(target) }
    play_puzzle(bo, "Second light")
    wait(61m)
    expect admin.texts(css(".season-table td")) == ["1", "Bo", "10", "1", "10"]
  })
}
