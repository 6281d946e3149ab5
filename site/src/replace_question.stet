// The question that's asked before a kept outline is replaced, which views/replace_question.stet
// shows. It isn't a dialog.confirm, since that has only two answers.
import ./game
import ./rules/kept { KeptJob }

pub type Answer = replace | keep_both | cancel

// The job that's being asked about.
pub var subject: KeptJob? = none
var reply: Answer? = none

pub fn ask(kept: KeptJob) -> Answer {
  // Two fingers can tap Save and Play together, and one answer mustn't count for both.
  if @subject is not none { return :cancel }

  @subject = kept
  @reply = none
  await until @reply is not none or game.screen != :board
  @subject = none
  @reply else :cancel
}

pub fn answer(choice: Answer) { @reply = choice }

// If the question is open, the save that asked it is canceled.
pub fn withdraw() { answer(:cancel) }
