// The words of the help dialog.
import ./rules/terraces { ripe_drops }

pub view HowToPlay() {
  // Otherwise the focus would start on the button at the end, and a short window would scroll
  // there.
  <h2 tabindex="-1" autofocus>"How to wring a cloud"</h2>
  <ol>
    <li><strong>"Lead"</strong> " the pearl with your mouse, a finger or the arrow keys."</li>
    <li><strong>"Circle"</strong> " a cloud, until the dragon crosses its own body."</li>
    <li>
      <strong>"Pull away."</strong> " It rains once the loop is too small for the vapor inside."
    </li>
    <li><strong>"Go around twice"</strong> " to squeeze harder."</li>
    <li>
      <strong>"Tie a knot"</strong>
      " to carry a cloud that you’ve caught: click or tap the pearl, or press C."
    </li>
    <li>
      <strong>"Untie it"</strong>
      " in the same way when the mark on the bank is on a rice terrace, and pull away."
    </li>
  </ol>
  <p>"A terrace ripens with {ripe_drops} drops, and all three make a harvest."</p>
  <p>"Dive into the river to make a splash."</p>
  <p>"No drop is ever lost. Rain fills the river, and mist rises from it to mend the clouds."</p>
  <p>"The lotuses open as the river rises. Can you open all eight at once?"</p>
}
