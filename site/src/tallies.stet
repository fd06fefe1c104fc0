// The count over each terrace.
import ./play
import ./rules/terraces { ripe_drops }

const names = ["Left terrace", "Middle terrace", "Right terrace"]

// The list is as tall as the river, and each item is the box that its terrace is painted in.
pub view Tallies() {
  <ol id="terraces" aria-label="Rice terraces" style.height="{play.river_percent}%">
    for index, terrace in play.terraces key index {
      <li style.left="{terrace.middle}%" style.width="{2.0 * play.terrace_reach}%">
        <span class="sr-only">"{names[index]}: "</span>
        <span class="tally" class.ripe={terrace.is_ripe()}>"{terrace.drops} / {ripe_drops}"</span>
      </li>
    }
  </ol>
}
