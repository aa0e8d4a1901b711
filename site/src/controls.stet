// The buttons and words that lie over the desk.
import icons { Icon }
import ./colors { Color }
import ./designs { Design }
import ./drawer { Drawer }
import ./engraving { Engraving }
import ./engraver { Symmetry, Tip, Width }
import ./hand { Tool }
import ./initials { Initials }
import ./world { Input, Status }

pub view Toolbar(status: Status, on.input: Input) {
  <div class="toolbar">
    <div class="group" role="group" aria-label="Wax">
      for color in Color.all {
        <button
          class="swatch wax-{color.name}"
          aria-label={color.label}
          aria-pressed={status.tool == :stick and status.color == color}
          on.click={on.input(:pick_color(color))}
        ></button>
      }
    </div>
    <div class="group" role="group" aria-label="Tools">
      for tool in Tool.all {
        if tool == :stick { continue }
        <button aria-pressed={status.tool == tool} on.click={on.input(:pick_tool(tool))}>
          <ToolIcon tool={tool}/>{tool.label}
        </button>
      }
      <button disabled={not status.can_gild} on.click={on.input(:gild)}>
        <Icon name={icons.sparkles}/>"Gild"
      </button>
      <button disabled={status.counts.sum() == 0} on.click={on.input(:send)}>
        <Icon name={icons.send}/>"Send"
      </button>
    </div>
  </div>
}

view ToolIcon(tool: Tool) {
  match tool {
    :stick => <Icon name={icons.droplet}/>
    :needle => <Icon name={icons.shell}/>
    :taper => <Icon name={icons.flame}/>
    :signet => <Icon name={icons.stamp}/>
    :lamp => <Icon name={icons.lamp}/>
    :graver => <Icon name={icons.pen_tool}/>
  }
}

pub view EngravingBar(status: Status, faces: [Engraving], is_watching: Bool, on.input: Input) {
  var typed = ""
  var refusal: initials.Refusal? = none

  fn pass_on(input: Input) {
    @refusal = none
    on.input(input)
  }

  // The field would go as soon as the writer put the graver down, so using it takes over.
  fn take_over() {
    if is_watching { pass_on(:pick_tool(:graver)) }
  }

  fn cut() {
    if is_watching { return take_over() }
    letters = Initials.read(@typed) catch reason {
      @refusal = reason
      return
    }

    pass_on(:cut_initials(letters))
  }

  <div class="toolbar bench">
    if @refusal is some(refusal) { <p id="refusal" role="alert">{refusal.reason}</p> }
    <Drawer faces={faces} chosen={status.signet} on.choose={pass_on(:pick_signet(value))}/>
    <form class="group" on.submit={cut()}>
      <input
        aria-label="Initials"
        aria-invalid={@refusal is not none}
        placeholder="Initials"
        autocomplete="off"
        autocapitalize="characters"
        spellcheck="false"
        value={edit @typed}
        on.pointerdown={take_over()}
        on.input={
          @refusal = none
          take_over()
        }
      />
      <button>"Cut"</button>
    </form>
    <div class="group designs" role="group" aria-label="Design">
      for design in Design.all {
        <button on.click={pass_on(:pick_design(design))}>{design.label}</button>
      }
    </div>
    <div class="group choice" role="group" aria-label="Tip">
      for tip in Tip.all {
        <button aria-pressed={status.cutter.tip == tip} on.click={pass_on(:pick_tip(tip))}>
          {tip.label}
        </button>
      }
    </div>
    <div class="group choice" role="group" aria-label="Width">
      for width in Width.all {
        <button aria-pressed={status.cutter.width == width} on.click={pass_on(:pick_width(width))}>
          {width.label}
        </button>
      }
    </div>
    <div class="group choice" role="group" aria-label="Symmetry">
      for symmetry in Symmetry.all {
        <button
          aria-pressed={status.cutter.symmetry == symmetry}
          on.click={pass_on(:pick_symmetry(symmetry))}
        >
          {symmetry.label}
        </button>
      }
    </div>
    <div class="group" role="group" aria-label="History">
      <button disabled={not status.can_undo} on.click={pass_on(:undo)}>"Undo"</button>
      <button disabled={not status.can_redo} on.click={pass_on(:redo)}>"Redo"</button>
    </div>
  </div>
}

pub view Tally(status: Status) {
  <ul class="tally" aria-label="Specks on the envelope">
    for color in Color.all {
      count = status.counts[Int(color)]
      if count > 0 {
        <li class="wax-{color.name}">"{count.with_commas()} {color.name} specks"</li>
      }
    }
  </ul>
}
