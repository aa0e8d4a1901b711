// What the page says about the wax, and the gauge of its warmth.
import ./engraver { Tip }
import ./hand { Tool }
import ./report { Report, Stage, ready_from, ready_until }

// `tip` is the one that's chosen for engraving. The first row that matches wins.
table advice(tool: Tool, tip: Tip, stage: Stage) -> Str {
  :graver | :graver    | _                         => "Drag on the brass to engrave it."
  :graver | :burnisher | _                         => "Drag on the brass to rub out its grooves."
  :lamp   | _          | :bare or :hard            => "Drag the lamp around, and watch the light move."
  :needle | _          | :scant or :runny          => "Drag through the soft wax to marble it."
  :taper  | _          | :scant or :stiff or :hard => "Hold the flame over the wax to melt it."
  :taper  | _          | :obstructed               => "Move the flame around, to melt the wax that's still stiff."
  :signet | _          | :bare                     => "There's no wax here yet. Choose a color, and drip some."
  _       | _          | :bare                     => "Hold on the envelope to drip wax. Change colors as you go."
  _       | _          | :scant                    => "Keep dripping, until the pool is as wide as the signet."
  _       | _          | :runny                    => "That's enough wax, but it's runny. Wait a moment."
  :signet | _          | :ready                    => "Now! Press on the pool, and hold."
  _       | _          | :ready                    => "The wax is ready. Take up the signet."
  _       | _          | :obstructed               => "Stiff wax may stop the signet, but the taper will melt it."
  _       | _          | :stiff                    => "It's getting stiff. Press now, or never."
  _       | _          | :hard                     => "The wax has hardened, but the taper will melt it again."
  _       | _          | :chilling                 => "Hold still while the brass chills the wax."
  _       | _          | :chilled                  => "It has set. Lift the signet."
  _       | _          | :settling                 => "The wax is settling."
  _       | _          | :crisp                    => "A crisp seal. Admire it, or send it and make another."
  _       | _          | :blurred                  => "Soft wax has blurred the design."
  _       | _          | :slumped                  => "Lifted too early, so the design slumped."
  _       | _          | :gapped                   => "Pressed too late, so the design has gaps."
  _       | _          | :short                    => "The wax didn't reach all of the grooves."
  _       | _          | :unmarked                 => "The wax was too hard to take a mark. The taper will melt it."
}

pub view Advice(tool: Tool, tip: Tip, report: Report) {
  <div class="advice">
    <p role="status">{advice(tool, tip, report.stage)}</p>
    if tool == :graver { return }
    if report.share is some(percent) {
      <small>"{percent}% of the design shows"</small>
    } else {
      <Gauge softness={report.softness}/>
    }
  </div>
}

// The bead slides from hot on the left to hard on the right, through the band where the wax is
// ready.
view Gauge(softness: F32) {
  <div class="gauge" aria-hidden="true">
    <span
      class="band"
      style.left="{from_left(ready_from)}%"
      style.width="{from_left(ready_until) - from_left(ready_from)}%"
    ></span>
    <span class="bead" style.left="{from_left(softness)}%"></span>
  </div>
}

fn from_left(softness: F32) -> F64 { (1 - F64(softness)) * 100 }
