// The setup that someone is working on, the tool in their hand, and what they can undo.
import extra/undo
import widgets/toasts
import ../../share/grid { Cell }
import ../../share/parts { Setup }
import ./dials { Dial }
import ./moves { Hand, Refusal, Tool }

pub helper editor(first: Setup, hand: Hand, on.change) {
  pub var setup = first
  pub var tool: Tool = :part(:mirror)
  var history = undo.History<Setup>.new()

  pub live is_setter = hand is :setter
  pub live can_undo = @history.can_undo()
  pub live can_redo = @history.can_redo()

  pub fn pick(chosen: Tool) { @tool = chosen }

  pub fn click(cell: Cell) {
    load(moves.click(@setup, hand, @tool, cell) catch e { return explain(e) })
  }

  pub fn erase(cell: Cell) {
    load(moves.click(@setup, hand, :eraser, cell) catch e { return explain(e) })
  }

  pub fn drag(from: Cell, to: Cell) {
    load(moves.drag(@setup, hand, @tool, from, to) catch e { return explain(e) })
  }

  pub fn turn(dial: Dial, value: Int) {
    load(dials.turn(@setup, dial, value) catch e { return explain(e) })
  }

  pub fn clear() { load(Setup { ..@setup, layout: [] }) }

  // Replaces the setup, as one step to undo.
  pub fn load(next: Setup) {
    if next == @setup { return }
    @history.record(@setup)
    @setup = next
    on.change()
  }

  pub fn start_over(next: Setup) {
    @history.clear()
    @setup = next
    on.change()
  }

  pub fn step_back() {
    if @history.undo(edit @setup) { on.change() }
  }

  pub fn step_forward() {
    if @history.redo(edit @setup) { on.change() }
  }
}

fn explain(refusal: Refusal) { toasts.show(refusal.reason, kind: :warning, duration: 3s) }
