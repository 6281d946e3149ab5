// The end of a job: the chart of the island, and how it went.
import browser
import icons { Icon }
import extra/zoomable { Zoomable }
import /site/src/editor
import /site/src/figures { clock, hectares }
import /site/src/game
import /site/src/paint/chart
import /site/src/rules/survey { Stars, fine_fill, passing_fill, tidy_spill }
import /site/src/rules/voyage { Ending }

table headline(ending: Ending, stars: Stars) -> Str {
  :stranded  | _ => "Caught by the tide"
  :abandoned | _ => "Towed home"
  :home      | 0 => "Home, but short of an island"
  :home      | 1 => "An island, of a sort"
  :home      | 2 => "A fine island"
  :home      | 3 => "A masterpiece in sand"
}

pub view Result(ending: Ending) {
  var name = ""
  var sheet: HTMLCanvasElement? = none
  live title = if @name.is_blank() { game.voyage.job.title() } else { @name.trim() }

  task keep_chart_drawn {
    restart on @sheet, @title

    pen = @sheet?.get_context("2d") else return
    chart.paint_chart(pen, game.voyage, @title)
  }

  fn save_chart() {
    canvas = @sheet else return
    picture = await canvas.blob("image/png") else return
    Files.download(File([picture], "{@title}.png", type: "image/png"))
  }

  <div class="result">
    <div class="sheet">
      <Zoomable label="Chart">
        <canvas
          class="chart"
          width={chart.width}
          height={chart.height}
          role="img"
          aria-label="A chart of {@title}"
          on.mount={@sheet = element}
        ></canvas>
      </Zoomable>
    </div>
    <section class="report">
      // A button mustn't get the focus, since the player may still be holding Space.
      <h1 tabindex="-1" autofocus>{headline(ending, game.voyage.stars())}</h1>
      <Goals is_home={ending == :home}/>
      <Totals is_home={ending == :home}/>
      <label>
        "Name your island"
        <input maxlength="30" placeholder={game.voyage.job.title()} value={edit @name}/>
      </label>
      <footer>
        <NextSteps/>
        <button on.click={await save_chart()}><Icon name={icons.download}/>"Save chart"</button>
      </footer>
    </section>
  </div>
}

view Goals(is_home: Bool) {
  goals = [
    "Fill {passing_fill}% and get home",
    "Fill {fine_fill}%",
    "And spill {tidy_spill}% at most",
  ]

  <ol class="goals">
    for i, goal in goals key i {
      is_met = game.voyage.stars() > i
      <li class.met={is_met}>
        <span role="img" aria-label={if is_met { "Earned" } else { "Missed" }}>
          if is_met { "★" } else { "☆" }
        </span>
        {goal}
      </li>
    }
  </ol>
  if not is_home {
    <p class="muted">"No stars are given unless the boat makes harbor by low water."</p>
  }
}

view Totals(is_home: Bool) {
  found = game.voyage.survey

  <dl class="totals">
    <div><dt>"Outline filled"</dt><dd>"{found.fill_percent()}%"</dd></div>
    <div><dt>"Spilled outside"</dt><dd>"{found.spill_percent()}%"</dd></div>
    <div><dt>"New land"</dt><dd>{hectares(game.voyage.new_land())}</dd></div>
    if is_home {
      <div><dt>"Time to spare"</dt><dd>{clock(game.voyage.seconds_left())}</dd></div>
    }
    <div><dt>"Sand dug"</dt><dd>"{game.voyage.works.dug.with_commas()} m³"</dd></div>
    <div><dt>"Laid down"</dt><dd>"{game.voyage.works.laid.with_commas()} m³"</dd></div>
    <div><dt>"Still aboard"</dt><dd>"{game.voyage.works.aboard.with_commas()} m³"</dd></div>
  </dl>
}

view NextSteps() {
  job = game.voyage.job
  next = if game.voyage.stars() > 0 { job.next() } else { none }

  if next is some(next_job) {
    <button class="primary" on.click={game.start(next_job)}>"Next job"</button>
  }
  <button class.primary={next is none} on.click={game.start(job)}>"Try again"</button>
  if job is :drawn(drawn) {
    <button on.click={editor.open_played(drawn)}>"Edit"</button>
  }
  <button on.click={game.show_title()}>"All jobs"</button>
}
