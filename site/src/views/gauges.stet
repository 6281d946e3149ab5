// The instruments along the top of the screen.
import /site/src/figures { clock, meters }
import /site/src/game
import /site/src/rules/sandworks { hopper_capacity }
import /site/src/rules/survey { fine_fill, passing_fill, tidy_spill }
import /site/src/rules/voyage { last_call_seconds }

pub view Gauges() {
  <div class="gauges"><IslandGauge/><TideGauge/><HopperGauge/><KeelGauge/></div>
}

view Bar(percent: Int, children: view()) {
  <div class="bar" aria-hidden="true">
    <div class="level" style.width="{percent}%"></div>children()
  </div>
}

view IslandGauge() {
  live filled = game.voyage.survey.fill_percent()
  live spilled = game.voyage.survey.spill_percent()

  <section class="gauge island" aria-label="Island">
    <p><span class="name">{game.voyage.job.title()}</span><b>"{@filled}%"</b></p>
    <Bar percent={@filled}>
      for goal in [passing_fill, fine_fill] {
        is_met = @filled >= goal
        <span class="goal" class.met={is_met} style.left="{goal}%">
          if is_met { "★" } else { "☆" }
        </span>
      }
    </Bar>
    <small class.alarm={@spilled > tidy_spill}>"{@spilled}% spilled outside"</small>
  </section>
}

view TideGauge() {
  live seconds = game.voyage.seconds_left()
  live level = game.voyage.water_level()

  <section class="gauge tide" aria-label="Tide">
    <p>
      <span>"Low water in"</span>
      <b class.alarm={@seconds <= last_call_seconds}>{clock(@seconds)}</b>
    </p>
    <Bar percent={100 * @level / game.voyage.tide.high_water}/>
    <small>"Tide {meters(@level)}"</small>
  </section>
}

view HopperGauge() {
  live dug = game.voyage.works.dug
  live aboard = game.voyage.works.aboard
  live laid = game.voyage.works.laid

  <section class="gauge hopper" aria-label="Sand">
    <p><span>"Aboard"</span><b>"{@aboard.with_commas()} m³"</b></p>
    <Bar percent={100 * @aboard / hopper_capacity}/>
    <small>"{@dug.with_commas()} dug, {@laid.with_commas()} laid"</small>
  </section>
}

view KeelGauge() {
  live draft = game.voyage.draft()
  live clearance = game.voyage.sounding().clearance

  <section class="gauge keel" aria-label="Keel">
    <p>
      <span>
        if @clearance < 0 { "Aground" } else { "Under keel" }
      </span>
      <b class.alarm={@clearance < 0}>{meters(@clearance)}</b>
    </p>
    <SideView draft={@draft} depth={@draft + @clearance}/>
    <small>"Draft {meters(@draft)}"</small>
  </section>
}

// The boat from the side, with the surface at zero and one unit for every ten centimeters.
view SideView(draft: Int, depth: Int) {
  <svg class="side-view" viewBox="0 -22 76 70" aria-hidden="true">
    <rect class="sky" y="-22" width="76" height="22"/>
    <g transform="translate(0 {F64(draft) / 10.0})">
      <path class="cabin" d="M14 -22 v-7 h11 v7 Z"/>
      <path class="hull" d="M9 -23 H69 L59 0 H14 Z"/>
    </g>
    <rect class="water" width="76" height="48"/>
    <rect class="bottom" y={F64(depth) / 10.0} width="76" height="99"/>
  </svg>
}
