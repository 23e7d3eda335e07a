import test_tabs { css }
import server/scenarios
import ./helpers/benches { place }
import ./helpers/users { joined }
import ./main { play }

test "a newcomer solves the first lesson, and is shown the answer to the last"
    with scenarios, test_tabs {
  play(() => {
    tab = joined("bo").open_tab("/")
    tab.click("Learn to play")
    place(tab, "Splitter", "C2 C2")
    place(tab, "Mirror", "F2 F2 C4 C4")
    expect tab.is_visible("2 pieces arrived on tick 7, each with 1/2 of the pulse.")

    tab.click("3. Even it up")
    expect tab.is_disabled("Undo") and tab.texts(css(".spare")) == ["4 left", "3 left", "1 left"]
    tab.click("Show me")
    expect tab.is_visible("3 pieces arrived on tick 8, each with 1/4 of the pulse.")
  })
}
