// A drawn job as the browser keeps it, with the best result on its present outline.
import json { Json }
import ./design { Design, DrawnJob }
import ./logbook { Entry }

// A newer job has a higher `rank`, and an edit doesn't change it.
pub type KeptJob {
  pub readonly job: DrawnJob,
  pub readonly rank: Int,
  pub readonly best: Entry? = none,
}
  // A result never outlasts the outline that earned it, and a job keeps its id and its place.
  claim every method {
    if @job.design.drawing != old @job.design.drawing { @best is none }
  }
  claim every method { @job.id == old @job.id and @rank == old @rank }

pub KeptJob is Json { is_saved = true }

pub fn KeptJob.new(take job: DrawnJob, rank: Int) -> KeptJob {
  claim result.job == job and result.best is none

  KeptJob { job, rank }
}

pub fn KeptJob.revise(edit self, take design: Design) {
  claim @job.design == design
  claim @best == if design.drawing == old @job.design.drawing { old @best } else { none }

  if design.drawing != @job.design.drawing { @best = none }
  @job.design = design
}

// Another tab may have given the job a new outline or a new name while it was being played.
pub fn KeptJob.record(edit self, played: DrawnJob, entry: Entry) {
  spec is_this_job = played.id == old @job.id and played.design.drawing == old @job.design.drawing
  claim @job == old @job
  claim @best == old @best or (is_this_job and @best == entry)
  claim if is_this_job {
    @best is some(best) and (best.stars, best.fill_percent) >= (entry.stars, entry.fill_percent)
  }

  claim if old @best is some(was) {
    @best is some(best) and (best.stars, best.fill_percent) >= (was.stars, was.fill_percent)
  }

  if played.id != @job.id or played.design.drawing != @job.design.drawing { return }
  if entry.beats(@best) { @best = entry }
}

pub proof fn reads_back(kept: KeptJob) { claim json.try_decode<KeptJob>(json.encode(kept)) == kept }
