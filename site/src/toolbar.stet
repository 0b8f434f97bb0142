// The tools along the bottom of the window.
import icons { Icon }
import ./controls
import ./input { Tool }

fn icon_of(tool: Tool) -> icons.Drawing {
  match tool {
    :shake => icons.leaf
    :hawk => icons.bird
    :look => icons.search
  }
}

pub view Toolbar() {
  <footer class="toolbar">
    <p class="hint">{controls.tool.hint}</p>
    <div class="panel row">
      <div class="segmented" role="group" aria-label="Tool">
        for tool in Tool.all {
          <button aria-pressed={controls.tool == tool} on.click={controls.choose(tool)}>
            <Icon name={icon_of(tool)}/>{tool.label}
          </button>
        }
      </div>
    </div>
  </footer>
}
