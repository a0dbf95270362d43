// The five laws compared on the reader's timing, and what the model leaves out.
import fields
import extra/data_table
import ../design
import ../drawing/flex_plots { shake_text }
import ../drawing/motion_plots { acceleration_text, chart_rpm, speed_text }
import ../rules/cams { Cam, Motion }
import ../rules/contact { top_speed, usual_spring }
import ../rules/laws { Law }
import ../rules/levers { Jaw, usual_lever }
import ../rules/machines { Machine }
import ../trial

// No smooth cam jumps at this speed, so the shakes give no guess away.
const shake_rpm = 100

// The table sorts by these, and would put a none last in both directions. So an impact's
// acceleration is infinite, and a jump speed that's out of reach is above the top speed. With no
// hold, every row's shake is none.
pub data Row { law: Law, speed: Int, acceleration: F64, jump: Int, shake: Int? }
pub Row is fields.Fields

fn Row.new(cam: Cam) -> Row {
  machine = Machine(cam, shake_rpm, usual_spring)
  turn = machine.turn
  Row {
    law: cam.law,
    speed: cams.peak_velocity(turn),
    acceleration: match cams.peak_acceleration(turn) {
      :finite(peak) => F64(peak)
      :impact => F64.infinity()
    },
    jump: contact.jump_speed(turn, usual_spring) else (top_speed + 1),
    shake: Jaw(machine, usual_lever).shake(),
  }
}

table onset(law: Law) -> Str {
  :ramp                     => "as a blow"
  :parabolic or :harmonic   => "in sudden steps"
  :polynomial or :cycloidal => "gradually"
}

pub view Closing() {
  <section id="closing">
    <div class="prose">
      <h2>"So which curve is best?"</h2>
      <p>"Here are all five, with the timing that you gave your own cam."</p>
    </div>
    <Comparison/>
    <div class="prose">
      <p>
        "The cycloid starts most softly, and yet it's the first of the smooth four to jump. The time "
        "that it spends easing in has to be made up by harder braking later."
      </p>
      <p>
        "Designers still choose it for fast machines, and the lever shows why. A load that arrives in "
        "sudden steps sets a lever ringing, and one that arrives gradually leaves a stiff lever "
        "nearly still. It's no promise. On a soft lever the cycloid can shake far more than the "
        "harmonic, and any law can be lucky on one lever. No curve wins on every count. "
        <b>"So don't judge a cam by its outline. Ask for its acceleration chart."</b>
      </p>
      <p class="small-print">
        "The model: a rigid 2 kg follower with a pointed tip, on a cam that turns at a steady speed. "
        "Every spring is squeezed by 10 mm at rest. The force along the follower is stiffness × "
        "squeeze + mass × acceleration. There's no friction or gravity, and a landing doesn't bounce. "
        "The jaw is too light to push back on the follower. Its lever rings at one frequency, with 5% "
        "of critical damping on its flex, and is shown after long running. The shake is taken at "
        "every half degree of the hold. "
        "It's for building a feel, and not for signing off a design."
      </p>
    </div>
  </section>
}

view Comparison() {
  live rows = Law.all.map(law => Row(Cam { law, timing: design.cam.timing }))
  live columns = [
    data_table.column("law", "Motion law", sortable: false),
    data_table.column("speed", "Peak speed"),
    data_table.column("acceleration", "Peak acceleration"),
    // The order would give hidden speeds away. The table sets that sort aside until they return.
    data_table.column("jump", "Jumps at", sortable: trial.may_show_speeds),
    data_table.column("onset", "Load arrives", has_data: false),
    data_table.column("shake", "Shake"),
  ]
  live table = data_table.table(@rows, row => row.law.name, @columns)

  <figure class="panel dark">
    <data_table.Table table={@table} label="The five motion laws">
      view cell(row, field) { <Cell row={row} field={field}/> }
    </data_table.Table>
    <figcaption class="caption">
      "A {design.cam.timing.rise}° rise and a {design.cam.timing.fall}° return. The peaks are at "
      "{chart_rpm} rpm, and the jumps are with the {usual_spring} N/mm spring. The shakes are for your "
      "timing, with its {design.cam.timing.hold}° hold, at {shake_rpm} rpm, {usual_spring} N/mm and {usual_lever} Hz."
    </figcaption>
  </figure>
}

view Cell(row: Row, field: Str) {
  match field {
    "law" => <b>{row.law.label}</b>
    "speed" => "{speed_text(row.speed)}"
    "acceleration" => if row.acceleration.to_int() is some(peak) {
      "{acceleration_text(peak)}"
    } else {
      <b class="impact">"impact"</b>
    }
    "jump" => if trial.may_show_speeds {
      "{jump_text(row)}"
    } else {
      <a href="#guessing">"Guess first"</a>
    }
    "shake" => "{shake_text(row.shake)}"
    else => "{onset(row.law)}"
  }
}

fn jump_text(row: Row) -> Text {
  if row.law == :ramp { return "any speed" }
  if row.jump <= top_speed { "{row.jump} rpm" } else { "over {top_speed} rpm" }
}
