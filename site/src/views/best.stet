// A job's best fill and stars, as the title shows them.
import /site/src/rules/logbook { Entry }

pub view Best(entry: Entry) {
  <span class="best">
    "{entry.fill_percent}% "
    <span class="stars">"{"★".repeat(entry.stars)}{"☆".repeat(3 - entry.stars)}"</span>
  </span>
}
