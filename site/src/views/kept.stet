// The title's list of the jobs that the player has drawn.
import icons { Icon }
import widgets/dialog
import /site/src/editor
import /site/src/figures { clock, hectares }
import /site/src/game
import /site/src/rules/design { DrawnJob, tide_seconds }
import /site/src/rules/kept { KeptJob }
import /site/src/shelf
import ./best { Best }
import ./island { Thumbnail }

pub view KeptJobs() {
  <section class="drawn">
    <button id="draw" on.click={editor.open_blank()}><Icon name={icons.brush}/>"Draw a job"</button>
    if not shelf.kept_jobs.is_empty() {
      <ul aria-label="Drawn jobs">
        for kept in shelf.kept_jobs key kept.drawn.id { <Row kept={kept}/> }
      </ul>
    }
  </section>
}

view Row(kept: KeptJob) {
  live name = kept.drawn.design.name
  live area = kept.drawn.design.drawing.area()

  <li class="kept">
    <Thumbnail drawing={kept.drawn.design.drawing}/>
    <b>{@name}</b>
    if kept.best is some(best) { <Best score={best}/> }
    <small>"{hectares(@area)} in {clock(tide_seconds(@area))}"</small>
    <div class="actions">
      <button class="start" aria-label="Start {@name}" on.click={game.start(:drawn(kept.drawn))}>
        "Start"
      </button>
      <button aria-label="Edit {@name}" on.click={editor.open(kept.drawn)}>"Edit"</button>
      <button aria-label="Delete {@name}" on.click={ask_to_delete(kept.drawn)}>"Delete"</button>
    </div>
  </li>
}

action ask_to_delete(drawn: DrawnJob) {
  skip if running

  is_sure = await dialog.confirm(
    "Delete {drawn.design.name}?",
    detail: "Its outline and its best result will be lost.",
    accept: "Delete",
    is_destructive: true,
  )

  if not is_sure { return }
  shelf.delete(drawn.id)
  Window.focus("draw")
}
