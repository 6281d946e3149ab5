// Saves a drawn job on the shelf, and asks first if that would replace a kept outline.
import page
import ./replace_question
import ./rules/design { DrawnJob }
import ./rules/kept { KeptJob }
import ./shelf

// After Keep both, the job has a new id. One that the browser wouldn't store can still be played.
pub data Saved { drawn: DrawnJob, is_stored: Bool }

// Returns none if the player cancels.
pub fn save(drawn: DrawnJob) -> Saved? {
  var agreed_to_replace: KeptJob? = none
  loop {
    // This looks again after each answer, since another tab may have changed or deleted the job.
    kept = shelf.find(drawn.id) else return save_as_new(drawn)
    if kept.drawn.design.drawing == drawn.design.drawing or kept == agreed_to_replace {
      return Saved { drawn, is_stored: shelf.revise(kept, drawn.design) }
    }

    match await replace_question.ask(kept) {
      :replace => agreed_to_replace = kept
      :keep_both => return save_as_new(DrawnJob { ..drawn, id: page.uuid() })
      :cancel => return none
    }
  }
}

fn save_as_new(drawn: DrawnJob) -> Saved { Saved { drawn, is_stored: shelf.add(drawn) } }
