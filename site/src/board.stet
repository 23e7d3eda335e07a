// A bench at full size, with its columns and rows named, and the buttons that cover its squares.
import ../../share/bench { Bench }
import ../../share/grid { Cell, Heading }
import ../../share/parts { Setup }
import ./editor { editor }
import ./picture { BenchPicture, margin, middle, square }

// The children are drawn on the bench, and `cover` is laid over its squares.
pub view Board(setup: Setup, children: view(), cover: view()) {
  live width = F64(setup.bench.width * square + 2 * margin)
  live height = F64(setup.bench.height * square + 2 * margin)

  <div class="board" style.max-width="{58.0 * @width / @height}vh">
    <BenchPicture bench={setup.bench} layout={setup.layout}>
      <Axes bench={setup.bench}/>
      children()
    </BenchPicture>
    <div
      class="cover"
      style.inset="{100.0 * F64(margin) / @height}% {100.0 * F64(margin) / @width}%"
    >
      cover()
    </div>
  </div>
}

view Axes(bench: Bench) {
  for column in 0..bench.width {
    <text x={middle(column)} y="-11">"{grid.column_letter(column)}"</text>
  }
  for row in 0..bench.height { <text x="-12" y={middle(row)}>"{row + 1}"</text> }
}

// Tab stops at just one square, and the arrow keys move among them.
pub view Squares(work: editor) {
  live shown = work.setup.bench
  var focused = Cell(0, 0)
  var held: Cell? = none
  live tab_stop = if @shown.has(@focused) { @focused } else { Cell(0, 0) }

  fn move_focus(heading: Heading) {
    next = @tab_stop.next(heading)
    if @shown.has(next) { Window.focus("square-{next.column}-{next.row}") }
  }

  fn release(cell: Cell) {
    if @held is some(from) and from != cell { work.drag(from, cell) }
    @held = none
  }

  <div
    class="squares"
    role="group"
    aria-label="The bench"
    style.grid-template-columns="repeat({@shown.width}, 1fr)"
    on.pointerleave={@held = none}
    on.keydown.left.prevent={move_focus(:west)}
    on.keydown.right.prevent={move_focus(:east)}
    on.keydown.up.prevent={move_focus(:north)}
    on.keydown.down.prevent={move_focus(:south)}
  >
    for row in 0..@shown.height {
      for column in 0..@shown.width {
        cell = Cell(column, row)
        <button
          id="square-{column}-{row}"
          class="plain"
          aria-label="{cell.label()}: {contents(work.setup, cell)}"
          tabindex={if cell == @tab_stop { 0 } else { -1 }}
          on.focus={@focused = cell}
          on.click={work.click(cell)}
          on.contextmenu.prevent={work.erase(cell)}
          on.pointerdown={if event.button == 0 { @held = cell }}
          on.pointerup={release(cell)}
        ></button>
      }
    }
  </div>
}

fn contents(setup: Setup, cell: Cell) -> Text {
  if cell == setup.bench.laser { return "laser, aimed {setup.bench.aim.name}" }
  if cell == setup.bench.target { return "target" }
  if setup.bench.obstacles.has(cell) { return "obstacle" }
  part = parts.part_at(setup.layout, cell) else return "empty"
  if part.kind is :delay { part.kind.noun } else { "{part.slant.name} {part.kind.noun}" }
}
