// The tools along the bottom of the window.
import icons { Icon }
import ./controls
import ./hand { Tool }

table label_of(tool: Tool) -> Str {
  :look  => "Look"
  :lane  => "Lane"
  :stack => "Stack"
  :cold  => "Cold"
}

table hint_for(tool: Tool) -> Str {
  :look  => "Tap a wagon or a barn to follow its round. Drag to move, and scroll or pinch to zoom."
  :lane  => "Draw a lane from one lane to another. Wagons will take it if it's shorter."
  :stack => "Choose a field for a new stack, which comes with three wagons."
  :cold  => "Brush cold weather over some barns, and their animals use up to three times the straw."
}

view ToolIcon(tool: Tool) {
  match tool {
    :look => <Icon name={icons.hand}/>
    :lane => <Icon name={icons.route}/>
    :stack => <Icon name={icons.wheat}/>
    :cold => <Icon name={icons.snowflake}/>
  }
}

pub view Toolbar() {
  <footer class="dock">
    <p class="hint">{hint_for(controls.tool)}</p>
    <div class="panel toolbar">
      <div role="group" aria-label="Tools">
        for tool in Tool.all {
          <button
            class="ghost"
            aria-pressed={controls.tool == tool}
            on.click={controls.choose(tool)}
          >
            <ToolIcon tool={tool}/>
            {label_of(tool)}
          </button>
        }
      </div>
    </div>
  </footer>
}
