// Makes, reads and publishes drafts, by calls to the server.
import calls { Seen }
import server/scenarios { TestClient }
import ../../share/bench { Stock }
import ../../share/outcome { detour }
import ../../share/parts { Setup }
import ../../share/sketch
import ../../share/term { Term }
import ../drafts { Design, Title, Version }
import ../puzzles

// Saves a draft of the picture, and returns its id.
pub fn drafted(setter: TestClient, picture: Str, title: Title = "Detour") -> Text {
  id = setter.send(Server.drafts.create(title))
  design = Design { title, note: "", setup: with_spares(sketch.read(picture)) }
  save_design(setter, id, design)
  id
}

pub fn with_spares(take setup: Setup) -> Setup {
  setup.bench.stock = Stock {
    mirrors: max(setup.bench.stock.mirrors, 5),
    splitters: max(setup.bench.stock.splitters, 4),
    delays: 1,
  }

  setup
}

// Saves over whatever the draft is now, as a tab that's up to date would.
pub fn save_design(setter: TestClient, id: Str, design: Design) {
  seen = seen_version(setter, id)
  setter.send(Server.drafts.save(id, seen, Version { design, stamp: seen.value.stamp + 1 }))
}

pub fn add_drafts(setter: TestClient, count: Int) {
  for _ in 0..count { _ = setter.send(Server.drafts.create("Another")) }
}

pub fn seen_version(setter: TestClient, id: Str) -> Seen<Version> {
  Seen.of(setter.send(Server.drafts.one(id)) else panic("the draft has gone"))
}

pub fn seen_draft(setter: TestClient, id: Str) -> Seen<Design> {
  Seen.of(seen_version(setter, id).value.design)
}

// The person's drafts, newest first.
pub fn designs_of(person: TestClient) -> List<Design> {
  person.send(Server.drafts.list()).map(own => own.design)
}

// Publishes the detour, and returns its id.
pub fn published(setter: TestClient, title: Title = "Detour", open_for: Term = :hour) -> Text {
  id = drafted(setter, detour, title)
  setter.send(Server.puzzles.publish(id, seen_draft(setter, id), open_for))
}

// The detour with a note, so that a copy has one to keep.
pub fn original() -> Design {
  Design { title: "Detour", note: "Mind the gap", setup: with_spares(sketch.read(detour)) }
}

// Publishes the original for an hour, and returns its id.
pub fn published_original(setter: TestClient) -> Text {
  id = drafted(setter, detour)
  save_design(setter, id, original())
  setter.send(Server.puzzles.publish(id, seen_draft(setter, id), :hour))
}
