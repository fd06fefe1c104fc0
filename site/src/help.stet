// The words of the help dialog.

pub view HowToPlay() {
  // Otherwise the focus would start on the button at the end, and a short window would scroll
  // there.
  <h2 tabindex="-1" autofocus>"How to wring a cloud"</h2>
  <ol>
    <li><strong>"Lead"</strong> " the pearl with your mouse, a finger or the arrow keys."</li>
    <li><strong>"Circle"</strong> " a cloud, until the dragon crosses its own body."</li>
    <li>
      <strong>"Pull away."</strong> " It rains once the loop is too small for the vapor inside."
    </li>
    <li><strong>"Go around twice"</strong> " to squeeze harder."</li>
  </ol>
  <p>"No drop is ever lost. Rain fills the river, and mist rises from it to mend the clouds."</p>
  <p>"The lotuses open as the river rises. Can you open all eight at once?"</p>
}
