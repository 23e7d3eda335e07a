// The tools for placing parts, with how many of each are left, and their keys.
import icons { Icon }
import widgets/shortcuts { Command }
import ../../share/parts { Kind, Setup }
import ./editor { editor }
import ./moves { Tool }
import ./picture { LaserShape, ObstacleShape, PartShape, TargetShape }

const player_tools: List<Tool> = [:part(:mirror), :part(:splitter), :part(:delay), :eraser]
const setter_tools: List<Tool> = [:laser, :target, :obstacle]

table name_and_key(tool: Tool) -> (Text, shortcuts.Keys) {
  :part(:mirror)   => ("Mirror", "m")
  :part(:splitter) => ("Splitter", "s")
  :part(:delay)    => ("Delay", "d")
  :eraser          => ("Erase", "e")
  :laser           => ("Laser", "l")
  :target          => ("Target", "t")
  :obstacle        => ("Obstacle", "o")
}

fn tools(is_setter: Bool) -> List<Tool> {
  if is_setter { setter_tools + player_tools } else { player_tools }
}

type Shortcut = pick(Tool) | undo | redo

fn commands(is_setter: Bool) -> List<Command<Shortcut>> {
  var all = tools(is_setter).map(tool => {
    (label, keys) = name_and_key(tool)
    Command { id: Shortcut.pick(tool), label, keys }
  })

  all.push(Command { id: :undo, label: "Undo", keys: "mod+z" })
  all.push(Command { id: :redo, label: "Redo", keys: "mod+shift+z" })
  all
}

// A screen's outermost element passes its keys to this.
pub fn press_key(work: editor, key: KeyEvent) {
  var listener = shortcuts.Listener()
  match listener.press(key, commands(work.is_setter)) {
    some(:pick(tool)) => work.pick(tool)
    some(:undo) => work.step_back()
    some(:redo) => work.step_forward()
    none => {}
  }
}

pub view Toolbar(work: editor, children: view()) {
  <div class="toolbar">
    for tool in tools(work.is_setter) key tool { <ToolButton work={work} tool={tool}/> }
    <div class="history">
      <button
        class="ghost icon"
        aria-label="Undo"
        data-tip="Undo"
        disabled={not work.can_undo}
        on.click={work.step_back()}
      >
        <Icon name={icons.undo_2}/>
      </button>
      <button
        class="ghost icon"
        aria-label="Redo"
        data-tip="Redo"
        disabled={not work.can_redo}
        on.click={work.step_forward()}
      >
        <Icon name={icons.redo_2}/>
      </button>
      <button
        class="ghost icon"
        aria-label="Remove all parts"
        data-tip="Remove all parts"
        disabled={work.setup.layout.is_empty()}
        on.click={work.clear()}
      >
        <Icon name={icons.trash_2}/>
      </button>
    </div>
    children()
  </div>
}

view ToolButton(work: editor, tool: Tool) {
  live shown = work.setup.bench

  (name, keys) = name_and_key(tool)

  <button
    class="plain tool"
    aria-label={name}
    aria-pressed={work.tool == tool}
    data-tip={name}
    data-tip-keys={keys.upper_ascii()}
    on.click={work.pick(tool)}
  >
    if tool is :eraser {
      <Icon name={icons.eraser} class="eraser"/>
    } else {
      <svg viewBox="-20 -20 40 40" aria-hidden="true">
        match tool {
          :part(kind) => <PartShape kind={kind} slant={:rising} delay_ticks={@shown.delay_ticks}/>
          :laser => <LaserShape aim={@shown.aim}/>
          :target => <TargetShape goal={@shown.goal}/>
          else => <ObstacleShape/>
        }
      </svg>
    }
    {name}
    if tool is :part(kind) {
      <small class="spare">"{spare(work.setup, kind)} left"</small>
    }
  </button>
}

fn spare(setup: Setup, kind: Kind) -> Int {
  parts.supplied(setup.bench.stock, kind) - parts.used(setup.layout, kind)
}
