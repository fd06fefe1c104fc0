// The page: two canvases that fill the window, and the words and buttons that lie over them.
import ./play

view Page() {
  <main class="dark" on.keydown={play.press_key(event)} on.keyup={play.release_key(event)}>
    <canvas id="landscape" aria-hidden="true"></canvas>
    <canvas
      id="sky"
      role="img"
      aria-label="A long red dragon among clouds, over a river"
      on.pointerdown={play.press(event)}
      on.pointermove={play.follow(event)}
      on.pointerup={play.lift(event)}
      on.pointercancel={play.lift(event)}
    ></canvas>
    <header>
      <h1>"The Cloud Wringer"</h1>
    </header>
    <Ledger/>
  </main>
}

// Where the water is. The total is added up afresh, so it would show if a drop went missing.
view Ledger() {
  live total = play.cloud_drops + play.rain_drops + play.river_drops

  <footer>
    <div class="gauge" aria-hidden="true">
      <span class="cloud" style.flex-grow={play.cloud_drops}></span>
      <span class="rain" style.flex-grow={play.rain_drops}></span>
      <span class="river" style.flex-grow={play.river_drops}></span>
    </div>
    <dl>
      <div class="cloud"><dt>"Cloud"</dt><dd>{play.cloud_drops.with_commas()}</dd></div>
      <div class="rain"><dt>"Rain"</dt><dd>{play.rain_drops.with_commas()}</dd></div>
      <div class="river"><dt>"River"</dt><dd>{play.river_drops.with_commas()}</dd></div>
      <div class="total"><dt>"Drops"</dt><dd>{@total.with_commas()}</dd></div>
    </dl>
  </footer>
}
