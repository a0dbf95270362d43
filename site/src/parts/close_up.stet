// The lever and the jaw beside the seal line, at one step of a journey. As in a chart, the drawing
// stretches to fit and the words are HTML.
import ../drawing/gauge { Gauge }
import ../drawing/units
import ../rules/cams { full_lift }
import ../rules/levers { Jaw }

pub view CloseUp(jaw: Jaw, step: Int) {
  live scale = Gauge(jaw)

  offset = jaw.height(step) - full_lift
  jaw_y = @scale.depth(F64(jaw.height(step)))
  root_y = @scale.depth(jaw.machine.follower_height(step))
  reach = units.millimeters(F64(@scale.reach))

  <div class="close-up">
    <div class="heading">
      <b>"Close-up"</b>
      <span class="offset">"jaw {offset_text(offset)}"</span>
    </div>
    <div class="window drawing">
      <svg
        viewBox="0 0 100 100"
        preserveAspectRatio="none"
        role="img"
        aria-label="The lever and the jaw, within {reach} mm of the seal line"
      >
        for side in [-1, 1] {
          <path class="limit" d="M0,{@scale.depth(F64(full_lift + side * @scale.reach))}H100"/>
        }
        <path class="seal-line" d="M0,50H100"/>
        <path class="lever" d="M10,{root_y}C26,{root_y} 32,{jaw_y} 48,{jaw_y}"/>
        <path class="rod" d="M6,{root_y - 5.0}h6V{max(root_y, 100.0)}h-6Z"/>
        <rect class="jaw" x="46" y={jaw_y - 7.0} width="16" height="14"/>
      </svg>
      <div aria-hidden="true">
        <span class="jaw-name" style.top="{jaw_y}%">"jaw"</span>
        for (side, words) in [(1, "+{reach} mm"), (0, "seal at 20 mm"), (-1, "−{reach} mm")]
            key side {
          <span class="mark" style.top="{@scale.depth(F64(full_lift + side * @scale.reach))}%">
            {words}
          </span>
        }
      </div>
    </div>
  </div>
}

// For most of a turn the jaw is below the picture, and this says where it has gone.
fn offset_text(offset: Int) -> Text {
  if offset == 0 { return "on the line" }
  "{units.millimeters(F64(offset.abs())).to_fixed(3)} mm {if offset > 0 { "above" } else { "below" }}"
}
