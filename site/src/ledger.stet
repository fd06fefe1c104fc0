// The count of drops at the foot of the page.
import ./play

// Where the water is. The total is added up afresh, so it would show if a drop went missing.
pub view Ledger() {
  live total = play.cloud_drops + play.rain_drops + play.river_drops

  <footer>
    <div class="gauge" aria-hidden="true">
      <span class="cloud" style.flex-grow={play.cloud_drops}></span>
      <span class="rain" style.flex-grow={play.rain_drops}></span>
      <span class="river" style.flex-grow={play.river_drops}></span>
    </div>
    <dl>
      <div class="cloud"><dt>"Cloud"</dt><dd>{play.cloud_drops.with_commas()}</dd></div>
      <div class="rain"><dt>"Rain"</dt><dd>{play.rain_drops.with_commas()}</dd></div>
      <div class="river"><dt>"River"</dt><dd>{play.river_drops.with_commas()}</dd></div>
      <div class="total"><dt>"Drops"</dt><dd>{@total.with_commas()}</dd></div>
    </dl>
  </footer>
}
