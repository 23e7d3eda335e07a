import test_tabs { css }
import server/scenarios
import ./account { joined }
import ./main { play }

with scenarios

test "the workshop lists a setter's own drafts, newest first" with test_tabs {
  play(() => {
    ann = joined("ann")
    for title in ["First light", "Detour"] { _ = ann.send(Server.drafts.create(title)) }
    expect ann.open_tab("/workshop").texts(css(".tile h3")) == ["Detour", "First light"]
    expect joined("bo").open_tab("/workshop").count(css(".tile")) == 0
  })
}

test "a setter keeps up to 50 drafts" {
  play(() => {
    ann = joined("ann")
    for _ in 0..50 { _ = ann.send(Server.drafts.create("Another")) }
    expect ann.send(Server.drafts.create("Another")) fails e
      and e.message == "You have 50 drafts. Publish or delete one first."
    _ = joined("bo").send(Server.drafts.create("Mine"))
  })
}

test "a draft's tile draws its laser and its target in their squares" with test_tabs {
  play(() => {
    ann = joined("ann")
    _ = ann.send(Server.drafts.create("Detour"))
    tab = ann.open_tab("/workshop")
    expect tab.count(css(`[transform="translate(20 140)"] .laser`)) == 1
    expect tab.texts(css(`[transform="translate(300 140)"] .target`)) == ["2"]
  })
}
