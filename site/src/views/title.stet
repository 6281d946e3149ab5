// The first screen, where the player picks a job while the pilot works behind it.
import /site/src/game
import /site/src/rules/stock_jobs { StockJob }
import /site/src/sharing
import ./best { Best }
import ./kept { KeptJobs }

pub view Title() {
  <section class="title">
    <h1><small>"The"</small>" Dredger’s Recoil"</h1>
    if sharing.is_link_bad {
      <p class="bad-link" role="alert">"That link doesn't hold a job"</p>
    }
    <p class="pitch">
      "Suck sand off the seabed, and throw it to build an island. The spray is also your strongest "
      "engine, so mind where it sends you, and leave yourself a way home before the tide goes out."
    </p>
    <ol class="jobs">
      for stock in StockJob.all { <li><JobButton stock={stock}/></li> }
    </ol>
    <KeptJobs/>
  </section>
}

view JobButton(stock: StockJob) {
  is_suggested = stock == game.logbook.suggestion()

  <button
    class="plain job"
    class.suggested={is_suggested}
    aria-label="Start {stock.title}"
    autofocus={is_suggested}
    on.click={game.start(:stock(stock))}
  >
    <span class="number">{Int(stock) + 1}</span>
    <b>{stock.title}</b>
    if game.logbook.best(stock) is some(best) { <Best score={best}/> }
    <small>{stock.brief}</small>
  </button>
}
