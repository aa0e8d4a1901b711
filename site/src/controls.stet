// The buttons and words that lie over the desk.
import ./colors { Color }
import ./world { Input, Status }

pub view Toolbar(status: Status, on.input: Input) {
  <div class="toolbar" role="toolbar" aria-label="Tools">
    <div class="group" role="group" aria-label="Wax">
      for color in Color.all {
        <button
          class="swatch wax-{color.name}"
          aria-label={color.label}
          aria-pressed={status.color == color}
          on.click={on.input(:pick_color(color))}
        ></button>
      }
    </div>
  </div>
}

pub view Tally(status: Status) {
  <ul class="tally" aria-label="Specks on the envelope">
    for color in Color.all {
      count = status.counts[Int(color)]
      if count > 0 {
        <li class="wax-{color.name}">"{count.with_commas()} {color.name} specks"</li>
      }
    }
  </ul>
}
