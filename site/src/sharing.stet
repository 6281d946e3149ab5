// Links to drawn jobs: making them, and opening the one that's in the page's address.
import browser
import router
import ./editor
import ./game
import ./rules/design { Design }
import ./rules/link { design_in, link_text }

pub var is_link_bad = false

pub fn link_to(design: Design) -> Text {
  "{window.origin}{window.location.pathname}#{link_text(design)}"
}

// A link that's pasted into a tab that has the page open changes only the fragment.
task open_link {
  restart on router.fragment()

  text = router.fragment()
  if text.is_empty() { return }
  if design_in(text) is some(design) {
    editor.open_shared(design)
  } else {
    game.show_title()
    @is_link_bad = true
  }

  // Left there, the link would open again at a reload, and do nothing if it were pasted again.
  if Href.on_this_site(router.url.cut('#').0) is some(address) { router.replace(address) }
}

task forget_bad_link {
  run while game.screen != :title

  @is_link_bad = false
}
