// A job's best fill and stars, as the title shows them.
import /site/src/rules/score { Score }

pub view Best(score: Score) {
  <span class="best">
    "{score.fill_percent}% "
    <span class="stars">"{"★".repeat(score.stars)}{"☆".repeat(3 - score.stars)}"</span>
  </span>
}
