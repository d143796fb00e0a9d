// Writing a note moves the buttons, so a second press on the same spot would land on another
// note's. Stet drops one for half a second, but a person who isn't sure of their first may take
// longer.

// A click only comes as the finger lifts, so this is a second, and a quarter more for the press.
const pause_ms = 1250.0

// In pixels. A finger doesn't come down twice on quite the same one.
const fingertip = 40.0

data Press { x: F64, y: F64, at_ms: F64 }

var recent: List<Press> = []

pub fn remember(click: PointerEvent) {
  @recent.retain(press => click.time_stamp - press.at_ms < pause_ms)
  @recent.push(Press { x: click.client_x, y: click.client_y, at_ms: click.time_stamp })
}

// Whether that spot has only just been pressed. This press is remembered either way.
pub fn is_repeat(click: PointerEvent) -> Bool {
  remember(click)
  @recent.count(press => {
    (press.x - click.client_x).abs() < fingertip and (press.y - click.client_y).abs() < fingertip
  }) > 1
}
