// Asks what to do with a kept job, when the board has another outline for it.
import widgets/dialog
import /site/src/figures { hectares }
import /site/src/replace_question

pub view ReplaceQuestion() {
  kept = replace_question.subject else return

  <dialog.AlertDialog
    class="confirm"
    aria-labelledby="question"
    aria-describedby="stakes"
    on.close={replace_question.answer(:cancel)}
  >
    <h2 id="question">"Replace {kept.drawn.design.name}?"</h2>
    <p id="stakes">
      "It's kept with a different outline, of {hectares(kept.drawn.design.drawing.area())}."
      if kept.best is not none { " Replacing it would clear its best result." }
    </p>
    <footer>
      <button autofocus on.click={replace_question.answer(:cancel)}>"Cancel"</button>
      <button on.click={replace_question.answer(:keep_both)}>"Keep both"</button>
      <button class="danger" on.click={replace_question.answer(:replace)}>"Replace"</button>
    </footer>
  </dialog.AlertDialog>
}
