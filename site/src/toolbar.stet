// The buttons along the bottom of the window, and their keys.
import icons { Icon }
import widgets/dialog
import widgets/shortcuts { Command }
import ./controls/settings
import ./hand { Tool }

pub type Action = choose(Tool) | pause | hurry | toggle_top_ups | new_valley

const tool_commands: List<Command<Action>> = [
  Command { id: Action.choose(:look), label: "Look", keys: "1" },
  Command { id: Action.choose(:lane), label: "Lane", keys: "2" },
  Command { id: Action.choose(:stack), label: "Stack", keys: "3" },
  Command { id: Action.choose(:cold), label: "Cold", keys: "4" },
  Command { id: Action.choose(:loft), label: "Loft", keys: "5" },
]

const other_commands: List<Command<Action>> = [
  Command { id: Action.pause, label: "Pause", keys: "p" },
  Command { id: Action.hurry, label: "Hurry", keys: "h" },
  Command { id: Action.toggle_top_ups, label: "Top-ups", keys: "t" },
  Command { id: Action.new_valley, label: "New valley", keys: "n" },
]

table hint_for(tool: Tool) -> Str {
  :look  => "Tap a wagon or a barn to follow its round. Drag to move, and scroll or pinch to zoom."
  :lane  => "Draw a lane from one lane to another. Wagons will take it if it's shorter."
  :stack => "Choose a field for a new stack, which comes with three wagons."
  :cold  => "Brush cold weather over some barns, and their animals use up to three times the straw."
  :loft  => "Choose a barn to give it a loft, which holds 10 more bales."
}

table keys_for(tool: Tool) -> Str {
  :look  => "Arrows move the sight, a little with Shift. Enter keeps a card up, and + and - zoom."
  :lane  => "Arrows move the sight, a little with Shift. Enter starts and ends a lane. Escape drops it."
  :stack => "Arrows move the sight, a little with Shift. Enter builds a stack with three wagons."
  :cold  => "Arrows move the sight, a little with Shift. Enter brings cold weather."
  :loft  => "Arrows move the sight, a little with Shift. Enter gives the barn there a loft."
}

table tip_for(action: Action) -> Str {
  :choose(:look)  => "Look around"
  :choose(:lane)  => "Draw lanes"
  :choose(:stack) => "Place stacks"
  :choose(:cold)  => "Bring cold weather"
  :choose(:loft)  => "Give barns lofts"
  :pause          => "Stop the clock"
  :hurry          => "Run four times as fast"
  :toggle_top_ups => "Turn these off, and wagons visit only urgent barns"
  :new_valley     => "Start again in another valley"
}

var listener = shortcuts.Listener()

pub fn press_key(event: KeyEvent) {
  if @listener.press(event, tool_commands + other_commands) is some(action) { run(action) }
}

fn run(action: Action) {
  match action {
    :choose(tool) => settings.choose(tool)
    :pause => settings.toggle_pause()
    :hurry => settings.toggle_hurry()
    :toggle_top_ups => settings.toggle_top_ups()
    :new_valley => offer_new_valley()
  }
}

action offer_new_valley() {
  skip if running

  detail =
    "The lanes, stacks and lofts that you've added here will be gone, and so will the accounts."
  if await dialog.confirm("Move to a new valley?", detail: detail, accept: "Move") {
    settings.move_on()
  }
}

// Whether the action's button is pressed in. It's none for a button that doesn't stay in.
fn is_on(action: Action) -> Bool? {
  match action {
    :choose(tool) => settings.tool == tool
    :pause => settings.is_paused
    :hurry => settings.is_hurried
    :toggle_top_ups => settings.offers_top_ups
    :new_valley => none
  }
}

pub view Toolbar(has_sight: Bool) {
  <footer class="dock">
    <p class="hint">
      {if has_sight { keys_for(settings.tool) } else { hint_for(settings.tool) }}
    </p>
    <div class="panel toolbar">
      <div class="tools" role="group" aria-label="Tools">
        for command in tool_commands key command.label { <Button command={command}/> }
      </div>
      <div class="settings" role="group" aria-label="Settings">
        for command in other_commands key command.label { <Button command={command}/> }
      </div>
    </div>
  </footer>
}

view Button(command: Command<Action>) {
  <button
    class="ghost"
    aria-label={command.label}
    aria-pressed={is_on(command.id)}
    data-tip={tip_for(command.id)}
    data-tip-keys={command.keys.upper_ascii()}
    on.click={run(command.id)}
  >
    match command.id {
      :choose(:look) => <Icon name={icons.hand}/>
      :choose(:lane) => <Icon name={icons.route}/>
      :choose(:stack) => <Icon name={icons.wheat}/>
      :choose(:cold) => <Icon name={icons.snowflake}/>
      :choose(:loft) => <Icon name={icons.house_plus}/>
      :pause => <Icon name={icons.pause}/>
      :hurry => <Icon name={icons.fast_forward}/>
      :toggle_top_ups => <Icon name={icons.package_plus}/>
      :new_valley => <Icon name={icons.map}/>
    }
    <span>{command.label}</span>
  </button>
}
