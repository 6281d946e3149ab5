// The screen on which a job is drawn.
import browser
import icons { Icon }
import widgets/dialog
import widgets/shortcuts { KeyCaps }
import widgets/toasts
import /site/src/editor
import /site/src/figures { clock, hectares }
import /site/src/game
import /site/src/rules/design {
  Limit, default_name, least_area, limit_missed, most_area, tide_seconds,
}
import /site/src/sharing
import ./easel { Easel }
import ./replace_question { ReplaceQuestion }

pub view Board() {
  <div class="board">
    <header>
      <h1>"Draw a job"</h1>
      <button on.click={game.show_title()}><Icon name={icons.arrow_left}/>"Back"</button>
    </header>
    <Easel/>
    <section class="panel">
      <Tools/>
      <Measures/>
      <label>
        "Name"
        <input placeholder={default_name} value={editor.name} on.input={editor.rename(value)}/>
      </label>
      <Actions/>
      <HowToDraw/>
    </section>
  </div>
  <ReplaceQuestion/>
}

view Tools() {
  <div class="tools" role="group" aria-label="Tools">
    <button aria-pressed={editor.sketch.tool == :draw} on.click={editor.choose(:draw)}>
      <Icon name={icons.brush}/>"Draw"
    </button>
    <button aria-pressed={editor.sketch.tool == :erase} on.click={editor.choose(:erase)}>
      <Icon name={icons.eraser}/>"Erase"
    </button>
    <button disabled={not editor.sketch.can_undo()} on.click={editor.undo()}>
      <Icon name={icons.undo_2}/>"Undo"
    </button>
    <button on.click={editor.clear()}><Icon name={icons.trash_2}/>"Clear"</button>
  </div>
}

view Actions() {
  var uncopied_link: Text? = none
  live is_unfit = editor.drawn is none

  fn copy_link() {
    link = sharing.link_to(editor.drawn?.design else return)
    if await Clipboard.write(link) {
      toasts.show("Link copied", kind: :success, duration: 2s)
    } else {
      @uncopied_link = link
    }
  }

  <footer>
    <button class="primary" disabled={@is_unfit} on.click={await editor.play()}>
      <Icon name={icons.play}/>"Play"
    </button>
    <button disabled={@is_unfit} on.click={await editor.save()}>
      <Icon name={icons.save}/>"Save"
    </button>
    <button disabled={@is_unfit} on.click={await copy_link()}>
      <Icon name={icons.link}/>"Copy link"
    </button>
  </footer>
  if @uncopied_link is some(link) {
    <CopyByHand link={link} on.close={@uncopied_link = none}/>
  }
}

view CopyByHand(link: Str, on.close) {
  <dialog.Dialog aria-label="Copy the link" on.close={on.close()}>
    <label>
      "This browser wouldn't copy the link, so here it is."
      <input readonly autofocus value={link} on.mount={element.select()}/>
    </label>
    <button on.click={on.close()}>"Done"</button>
  </dialog.Dialog>
}

view HowToDraw() {
  <p class="hint">
    "Drag in the field to draw an island's outline. It may have several parts, and lagoons. "
    <span id="board-keys">
      "Or move the brush with the arrows, faster with "
      <kbd class="shortcut"><kbd>"Shift"</kbd></kbd>
      ", and hold "
      <KeyCaps keys="space"/>" to draw."
    </span>
  </p>
}

view Measures() {
  live missed = limit_missed(editor.area)

  <dl class="measures">
    <div><dt>"Area"</dt><dd>{hectares(editor.area)}</dd></div>
    <div><dt>"Tide"</dt><dd>{clock(tide_seconds(editor.area))}</dd></div>
  </dl>
  <p class="limit" class.missed={@missed is not none} role="status">{verdict(@missed)}</p>
}

fn verdict(missed: Limit?) -> Text {
  match missed {
    some(:too_small) => "Too small: {hectares(least_area)} is the least."
    some(:too_large) => "Too large: {hectares(most_area)} is the most."
    none => "That's a job. Each square is a hectare."
  }
}
