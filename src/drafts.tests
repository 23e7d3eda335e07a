import test_tabs { css }
import server/scenarios { kill, start }
import ../share/outcome { detour }
import ../share/sketch
import ./helpers/setters { drafted, save_design, seen_draft, seen_version, with_spares }
import ./helpers/users { joined, signed_in }
import ./main { play }

with scenarios

test "the workshop lists a setter's own drafts, newest first" with test_tabs {
  play(() => {
    ann = joined("ann")
    for title in ["First light", "Detour"] { _ = ann.send(Server.drafts.create(title)) }
    expect ann.open_tab("/workshop").texts(css(".tile h3")) == ["Detour", "First light"]
    expect joined("bo").open_tab("/workshop").count(css(".tile")) == 0
  })
}

test "a setter keeps up to 50 drafts" {
  play(() => {
    ann = joined("ann")
    for _ in 0..50 { _ = ann.send(Server.drafts.create("Another")) }
    expect ann.send(Server.drafts.create("Another")) fails e
      and e.message == "You have 50 drafts. Publish or delete one first."
    _ = joined("bo").send(Server.drafts.create("Mine"))
  })
}

test "a draft's tile draws its laser and its target in their squares" with test_tabs {
  play(() => {
    ann = joined("ann")
    _ = ann.send(Server.drafts.create("Detour"))
    tab = ann.open_tab("/workshop")
    expect tab.count(css(`[transform="translate(20 140)"] .laser`)) == 1
    expect tab.texts(css(`[transform="translate(300 140)"] .target`)) == ["2"]
  })
}

test "a saved draft outlasts a restart" {
  play(() => {
    ann = joined("ann")
    id = drafted(ann, detour)
    kill()
    start([])
    expect seen_draft(ann, id).value.setup == with_spares(sketch.read(detour))
  })
}

test "nobody else can read, save or delete a draft" {
  play(() => {
    (ann, other) = (joined("ann"), signed_in("admin"))
    id = drafted(ann, detour)
    seen = seen_version(ann, id)
    expect other.send(Server.drafts.one(id)) is none
    expect other.send(Server.drafts.save(id, seen, seen.value)) fails e and e.kind is :not_found
    expect other.send(Server.drafts.delete(id, seen)) fails e and e.kind is :not_found
    ann.send(Server.drafts.delete(id, seen))
    expect ann.send(Server.drafts.list()).is_empty()
  })
}

test "a draft that has changed since it was seen isn't overwritten or deleted" {
  play(() => {
    ann = joined("ann")
    id = drafted(ann, detour)
    seen = seen_version(ann, id)
    save_design(ann, id, Design { ..seen.value.design, title: "Renamed" })
    if each(false, true) { save_design(ann, id, seen.value.design) }
    expect ann.send(Server.drafts.save(id, seen, seen.value)) fails e
      and e.code == "changed_elsewhere"
    expect ann.send(Server.drafts.delete(id, seen)) fails e and e.code == "changed_elsewhere"
  })
}

test "the workshop says which drafts are ready to publish" with test_tabs {
  play(() => {
    ann = joined("ann")
    _ = (drafted(ann, detour), drafted(ann, detour.replace("D", ".")))
    expect ann.open_tab("/workshop").texts(css(".badge")) == ["Not solved yet", "Ready to publish"]
  })
}
