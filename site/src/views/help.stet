// How to play, which is shown before the first move and again in the pause dialog.
import widgets/dialog
import widgets/shortcuts { KeyCaps }
import /site/src/commands
import /site/src/figures { clock }
import /site/src/game
import /site/src/rules/survey { fine_fill, passing_fill, tidy_spill }
import /site/src/rules/voyage { last_call_seconds }

pub view Briefing() {
  <section class="briefing">
    <p><b>{game.voyage.job.title()}</b>" {game.voyage.job.brief()}"</p>
    <HowToDrive/>
  </section>
}

pub view Pause() {
  <dialog.Dialog
    class="pause"
    aria-label="Paused"
    on.close={game.resume()}
    on.keydown={commands.key_down_in_pause(event)}
  >
    <h2>"Paused"</h2>
    <HowToDrive/>
    <ul class="legend">
      <li><i class="dry"></i>"Pale sand is above high water, and counts as island."</li>
      <li><i class="wet"></i>"Dark sand will be covered by the next tide, and doesn't."</li>
      <li><i class="rock"></i>"Dark, mottled water has rock under it, and little to dig."</li>
      <li><i class="shallow"></i>"Hatched water is too shallow for you at this load."</li>
    </ul>
    <p>
      "Be in harbor by low water. Filling {passing_fill}% of the outline earns a star, and "
      "{fine_fill}% earns two. For three, also spill no more than {tidy_spill}%."
    </p>
    <p>
      "The harbor ends the job once {passing_fill}% is filled, or the clock shows "
      "{clock(last_call_seconds)} or less. Until then, you can sail in and out."
    </p>
    <footer>
      <button class="primary" autofocus on.click={game.resume()}>"Resume"</button>
      <button on.click={game.start(game.voyage.job)}>"Start over"</button>
      <button disabled={game.voyage.tick == 0} on.click={game.give_up()}>"Give up"</button>
      <button on.click={game.show_title()}>"All jobs"</button>
    </footer>
  </dialog.Dialog>
}

view HowToDrive() {
  <p class="touch">
    "Hold a finger on the sea to spray there. Push the stick to motor. Tap Dump to drop your load."
  </p>
  <dl class="keys">
    <div><dt>"Aim"</dt><dd>"Mouse, or "<Keys letters="ijkl"/></dd></div>
    <div><dt>"Spray"</dt><dd>"Hold click, or "<KeyCaps keys="space"/></dd></div>
    <div><dt>"Motor"</dt><dd>"Arrows, or "<Keys letters="wasd"/></dd></div>
    <div><dt>"Pump"</dt><dd>"On or off "<KeyCaps keys="e"/></dd></div>
    <div><dt>"Dump"</dt><dd>"Drop your load "<KeyCaps keys="q"/></dd></div>
    <div><dt>"Sound"</dt><dd><KeyCaps keys="m"/></dd></div>
    <div><dt>"Pause"</dt><dd><KeyCaps keys="p"/></dd></div>
  </dl>
}

view Keys(letters: Str) {
  for letter in letters.chars.list() { <KeyCaps keys="{letter}"/> }
}
