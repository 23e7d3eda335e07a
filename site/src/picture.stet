// Draws a bench and the parts on it. Each shape is drawn around the origin.
import ../../share/bench { Bench }
import ../../share/grid { Cell, Heading }
import ../../share/parts { Kind, Part, Slant }

// These are in the drawing's own units. The margin has room for light that leaves the bench.
pub const square = 40
pub const margin = 28

// The middle of a column or a row.
pub fn middle(index: Int) -> Int { index * square + square / 2 }

// The children are drawn on the bench, under whatever stands on it.
pub view BenchPicture(bench: Bench, layout: [Part], children: view()) {
  live width = bench.width * square
  live height = bench.height * square

  <svg
    class="bench"
    viewBox="{-margin} {-margin} {@width + 2 * margin} {@height + 2 * margin}"
    aria-hidden="true"
  >
    <rect class="surface" width={@width} height={@height} rx="4"/>
    for column in 1..bench.width {
      <line class="rule" x1={column * square} x2={column * square} y2={@height}/>
    }
    for row in 1..bench.height {
      <line class="rule" y1={row * square} y2={row * square} x2={@width}/>
    }
    children()
    for cell in bench.obstacles key cell { <At cell={cell}><ObstacleShape/></At> }
    <At cell={bench.laser}><LaserShape aim={bench.aim}/></At>
    <At cell={bench.target}><TargetShape goal={bench.goal}/></At>
    for part in layout key part.cell {
      <At cell={part.cell}>
        <PartShape kind={part.kind} slant={part.slant} delay_ticks={bench.delay_ticks}/>
      </At>
    }
  </svg>
}

pub view At(cell: Cell, children: view()) {
  <g transform="translate({middle(cell.column)} {middle(cell.row)})">children()</g>
}

pub view ObstacleShape() {
  <g class="obstacle">
    <rect x="-18" y="-18" width="36" height="36" rx="4"/>
    <path d="M-12 0 0 -12M-12 12 12 -12M0 12 12 0"/>
  </g>
}

pub view LaserShape(aim: Heading) {
  <g class="laser" transform="rotate({90 * Int(aim)})">
    <rect class="muzzle" x="6" y="-4" width="11" height="8" rx="2"/>
    <rect x="-17" y="-10" width="26" height="20" rx="4"/>
    <path d="M-8 -5 1 0 -8 5Z"/>
  </g>
}

pub view TargetShape(goal: Int) {
  <g class="target">
    <circle r="16"/>
    <circle class="bullseye" r="10.5"/>
    <text>"{goal}"</text>
  </g>
}

pub view PartShape(kind: Kind, slant: Slant, delay_ticks: Int) {
  match kind {
    :mirror => <rect class="mirror {slant.name}" x="-19" y="-2.5" width="38" height="5" rx="2.5"/>
    :splitter => <g class="splitter">
      <rect x="-13" y="-13" width="26" height="26" rx="3"/>
      <line class="{slant.name}" x1="-16" x2="16"/>
    </g>
    :delay => <g class="delay">
      <rect x="-14" y="-14" width="28" height="28" rx="9"/>
      <text>"+{delay_ticks}"</text>
    </g>
  }
}
