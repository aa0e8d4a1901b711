// The buttons and words that lie over the desk.
import icons { Icon }
import ./colors { Color }
import ./tools { Tool }
import ./world { Input, Status }

pub view Toolbar(status: Status, on.input: Input) {
  <div class="toolbar" role="toolbar" aria-label="Tools">
    <div class="group" role="group" aria-label="Wax">
      for color in Color.all {
        <button
          class="swatch wax-{color.name}"
          aria-label={color.label}
          aria-pressed={status.tool == :stick and status.color == color}
          on.click={on.input(:pick_color(color))}
        ></button>
      }
    </div>
    <div class="group">
      <ToolButton tool={:signet} status={status} on.click={on.input(:pick_tool(:signet))}/>
    </div>
  </div>
}

view ToolButton(tool: Tool, status: Status, on.click) {
  <button aria-pressed={status.tool == tool} on.click={on.click()}>
    <Icon name={icons.stamp}/>{tool.label}
  </button>
}

pub view Tally(status: Status) {
  <ul class="tally" aria-label="Specks on the envelope">
    for color in Color.all {
      count = status.counts[Int(color)]
      if count > 0 {
        <li class="wax-{color.name}">"{count.with_commas()} {color.name} specks"</li>
      }
    }
  </ul>
}
