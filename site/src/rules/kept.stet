// A drawn job as the browser keeps it, with the best result on its present outline.
import json { Json }
import ./design { Design, DrawnJob }
import ./logbook { Entry }

// A newer job has a higher `rank`, and an edit doesn't change it.
pub type KeptJob {
  pub readonly job: DrawnJob,
  pub readonly rank: Int,
  pub readonly best: Entry? = none,
}

pub KeptJob is Json { is_saved = true }

pub fn KeptJob.new(take job: DrawnJob, rank: Int) -> KeptJob { KeptJob { job, rank } }

pub fn KeptJob.would_lose_result(self, design: Design) -> Bool {
  @best is not none and design.drawing != @job.design.drawing
}

pub fn KeptJob.revise(edit self, take design: Design) {
  if design.drawing != @job.design.drawing { @best = none }
  @job.design = design
}

// Another tab may have given the job a new outline or a new name while it was being played.
pub fn KeptJob.record(edit self, played: DrawnJob, entry: Entry) {
  if played.id != @job.id or played.design.drawing != @job.design.drawing { return }
  if entry.beats(@best) { @best = entry }
}
