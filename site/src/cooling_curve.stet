// A drawing of the oven's temperature through a cycle, with the steps to set on its controller.
import ../../share/cycles { Cycle }
import ../../share/units

const width = 300
const height = 110

// `elapsed` is how long it has been cooling, if it's cooling now.
pub view CoolingCurve(cycle: Cycle, elapsed: Duration?) {
  live heats = cycle.heats
  live soaked = x_at(cycle, 1h * cycle.soak)
  live strained = x_at(cycle, 1h * cycle.soak + 1h * cycle.slow_cool)
  live corners = "0,{y_at(@heats.annealing_point)} {@soaked},{y_at(@heats.annealing_point)} {@strained},{y_at(@heats.strain_point)} {width},{y_at(@heats.room_heat)}"

  <svg
    viewBox="0 0 {width} {height}"
    role="img"
    aria-label="The temperature through cycle {cycle.label}"
  >
    <polygon class="heat" points="0,{height} {@corners} {width},{height}"/>
    for x in [@soaked, @strained] { <line class="step" x1={x} x2={x} y1="0" y2={height}/> }
    <polyline class="curve" points={@corners}/>
    if elapsed is some(so_far) {
      x = x_at(cycle, so_far)
      <line class="now" x1={x} x2={x} y1="0" y2={height}><title>"Now"</title></line>
    }
  </svg>
  <ol class="steps">
    <li>"Soak at {units.degrees(@heats.annealing_point)} for {units.hours(cycle.soak)}"</li>
    <li>"Cool to {units.degrees(@heats.strain_point)} over {units.hours(cycle.slow_cool)}"</li>
    <li>"Cool to {units.degrees(@heats.room_heat)} over {units.hours(cycle.final_cool)}"</li>
  </ol>
}

fn x_at(cycle: Cycle, elapsed: Duration) -> Int { elapsed * width / (1h * cycle.hours()) }

// A degree is a fifth of a unit, which leaves a little room above the soak.
fn y_at(degrees: Int) -> Int { height - degrees / 5 }
