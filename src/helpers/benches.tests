// Works on the bench that a tab shows, and reads it back.
import test_tabs { BrowserTab, css }
import server/scenarios { TestClient }
import ../../share/grid { Cell }
import ../../share/parts { Setup }
import ../drafts { Design }

// Picks a tool, and clicks each of the squares, as in "B1 B1 C2".
pub fn place(tab: BrowserTab, tool: Str, squares: Str) {
  tab.click(tool)
  for name in squares.words() { tab.click(css(`.squares [aria-label^="` + name + `:"]`)) }
}

// Starts a draft from the form in the workshop.
pub fn start_building(tab: BrowserTab) {
  tab.type("Title", "Detour")
  tab.click("Start building")
}

pub fn click_if_offered(tab: BrowserTab, button: Str) {
  if tab.is_visible(button) { tab.click(button) }
}

pub fn is_at_newest_draft(tab: BrowserTab, owner: TestClient) -> Bool {
  tab.address() == "/workshop/{owner.send(Server.drafts.list())[0].id}"
}

// What `parts_on` reads when the detour has its setter's layout.
pub const setters_parts: List<Text> = [
  "B1: falling splitter",
  "D1: delay block",
  "B2: falling mirror",
  "E2: rising mirror",
]

// The label of each square that isn't empty, such as "C3: obstacle", row by row.
pub fn squares_on(tab: BrowserTab) -> List<Text> {
  screen = tab.screen()
  bench = screen.lines().first_where(line => line.starts_with("[A1: "))
    else panic("the tab shows no bench")

  // A bench that's inert has the same squares, but each is written as a disabled button.
  buttons = bench.replace(", disabled]", "]")
  labels = buttons[1..buttons.size - 1].split_text("] [").list()
  labels.filter(label => not label.ends_with(": empty")).map(label => Text(label))
}

// The same, for just the squares that have a part on them.
pub fn parts_on(tab: BrowserTab) -> List<Text> {
  squares_on(tab).filter(label => ["mirror", "splitter", "delay"].any(kind => label.contains(kind)))
}

// A draft as its setter sees it, whether or not it could be saved.
pub data Work { title: Text, note: Text, squares: List<Text> }

pub fn Work.shown_in(tab: BrowserTab) -> Work {
  Work { title: tab.value("Title"), note: tab.value("Note for players"), squares: squares_on(tab) }
}

// What a tab should show for this design.
pub fn Work.of(design: Design) -> Work {
  Setup { bench, layout } = design.setup
  var contents: List<(Cell, Text)> = [
    (bench.laser, "laser, aimed {bench.aim.name}"),
    (bench.target, "target"),
  ]

  for cell in bench.obstacles { contents.push((cell, "obstacle")) }
  for part in layout {
    slant: Text = if part.kind is :delay { "" } else { "{part.slant.name} " }
    contents.push((part.cell, slant + part.kind.noun))
  }

  contents.sort_by(((cell, _)) => (cell.row, cell.column))
  squares = contents.map(((cell, content)) => Text("{cell.label()}: {content}"))
  Work { title: design.title, note: design.note, squares }
}
