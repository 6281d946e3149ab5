// The Dredger's Recoil: build an island from a boat that's pushed around by its own spray.
import browser
import widgets/dialog
import widgets/toasts
import ./commands
import ./game
import ./replace_question
import ./rules/kept { KeptJob }
import ./rules/logbook { Logbook }
import ./rules/voyage { Voyage }
import ./shelf
import ./views/board { Board }
import ./views/bridge { Dashboard, Mate }
import ./views/help { Briefing, Pause }
import ./views/result { Result }
import ./views/sea { Sea }
import ./views/stick { Stick }
import ./views/taps
import ./views/title { Title }

// The page only records stars that a voyage has earned, and under that voyage's job.
claim before Logbook.record(_, stock, score) {
  any Voyage.stars(voyage) returned stars {
    score.stars == stars and stars > 0 and voyage.job == :stock(stock)
  }
}

claim before shelf.record(drawn, score) {
  any Voyage.stars(voyage) returned stars {
    score.stars == stars and stars > 0 and voyage.job == :drawn(drawn)
  }
}

// A kept job, or its result, is only lost once the player has said yes.
claim before shelf.delete(_) { dialog.confirm returned true }

// This is the only way to change a kept outline. The yes has to be to the job as it's then stored.
claim before KeptJob.revise(kept, design) {
  design.drawing == kept.drawn.design.drawing or replace_question.ask(kept) returned :replace
}

view Page() {
  live is_at_sea = game.screen is :playing | :paused

  <main
    class="game dark"
    on.mount={taps.listen(element)}
    on.keydown={commands.key_down(event)}
    on.keyup={commands.key_up(event)}
  >
    if @is_at_sea { <Dashboard/> }
    if game.screen == :result and game.voyage.ending is some(ending) {
      <Result ending={ending}/>
    } else if game.screen == :board {
      <Board/>
    } else {
      <div class="stage">
        <Sea/>
        if game.is_waiting { <Briefing/> }
        if @is_at_sea { <Mate/><Stick/> }
      </div>
    }
    if game.screen == :title { <Title/> }
    if game.screen == :paused { <Pause/> }
    <dialog.ConfirmDialog/>
    <toasts.ToastList/>
  </main>
}
