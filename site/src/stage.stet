// The canvas, and the loop that keeps it moving.
import browser
import ./game
import ./kept/tab_run
import ./nights { NightIndex }
import ./paint/scene { Painter }
import ./pressing
import ./season_result { SeasonResult }
import ./stars { Stars }

// A browser gives a finger's touch to the nearest thing under it that takes clicks. So the picture
// has to take them, or the toolbar would get the taps along its top.
pub view Stage() {
  <div
    class="stage"
    role="presentation"
    on.pointerdown={pressing.hear_down_on_picture(event)}
    on.click={pressing.hear_click()}
  >
    <canvas
      width="1200"
      height="620"
      role="img"
      aria-label="Bats stream out of a cave at dusk, under a row of hanging snakes"
      on.mount={await animate(element)}
    ></canvas>
    if game.current.phase == :watching { <p class="caption">"Demonstration"</p> }
    <div role="status">
      if tab_run.news is some(news) { <p class="news">{news.line}</p> }
      <Banner/>
    </div>
  </div>
}

view Banner() {
  if game.current.phase == :paused {
    <div class="banner"><h2>"Paused"</h2></div>
  } else if game.current.phase == :finished and game.current.hunt.outcome is some(outcome) {
    match game.current.venue {
      :night(index) => <NightResult index={index}/>
      :season(run) => <div class="banner result season">
        <SeasonResult run={run} outcome={outcome}/>
      </div>
    }
  }
}

view NightResult(index: NightIndex) {
  hunt = game.current.hunt

  <div class="banner result">
    if hunt.outcome is some(:won(to_spare)) {
      night = nights.all[index]
      <div class="award"><Stars earned={night.stars_for(to_spare)}/></div>
      <h2>"Every snake is fed"</h2>
      <p>"It took {hunt.strikes} strikes, with {to_spare.with_noun("bat", "bats")} to spare."</p>
      best = max(to_spare, game.records.best.get(index) else to_spare)
      <p><small>"Three stars take {night.par}. Your best is {best}."</small></p>
    } else {
      hungry = hunt.snakes.count(snake => not snake.is_fed())
      <h2>"The cave is empty"</h2>
      <p>"{hungry.with_noun("snake goes", "snakes go")} hungry tonight."</p>
    }
  </div>
}

fn animate(canvas: HTMLCanvasElement) {
  var painter = Painter.for_canvas(canvas) else return
  var last_frame = await Window.next_frame()
  loop {
    painter.prepare(game.current.hunt)
    painter.draw(game.current)
    now = await Window.next_frame()
    game.pass_time((now - last_frame) / 1000.0)
    last_frame = now
  }
}
