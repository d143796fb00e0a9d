// The first screen, which sums up every oven.
import ./layout { Shell }

view SummaryScreen() at "/" in Shell {
  <h1>"The ovens"</h1>
}
