// A drawn job as the browser keeps it, with the best result on its present outline.
import json { Json }
import ./design { Design, DrawnJob }
import ./score { Score }

// A newer job has a higher `rank`, and an edit doesn't change it.
pub type KeptJob {
  pub readonly drawn: DrawnJob,
  pub readonly rank: Int,
  pub readonly best: Score? = none,
}
  // A result never outlasts the outline that earned it, and a job keeps its id and its place.
  claim every method {
    if @drawn.design.drawing != old @drawn.design.drawing { @best is none }
  }
  claim every method { @drawn.id == old @drawn.id and @rank == old @rank }

pub KeptJob is Json {
  is_saved = true
  drawn as "job"
}

pub fn KeptJob.new(take drawn: DrawnJob, rank: Int) -> KeptJob {
  claim result.drawn == drawn and result.best is none

  KeptJob { drawn, rank }
}

pub fn KeptJob.revise(edit self, take design: Design) {
  claim @drawn.design == design
  claim @best == if design.drawing == old @drawn.design.drawing { old @best } else { none }

  if design.drawing != @drawn.design.drawing { @best = none }
  @drawn.design = design
}

// Another tab may have given the job a new outline or a new name while it was being played.
pub fn KeptJob.record(edit self, played: DrawnJob, score: Score) {
  spec is_this_job =
    played.id == old @drawn.id and played.design.drawing == old @drawn.design.drawing
  claim @drawn == old @drawn
  claim @best == old @best or (is_this_job and @best == score)
  claim if is_this_job {
    @best is some(best) and (best.stars, best.fill_percent) >= (score.stars, score.fill_percent)
  }

  claim if old @best is some(was) {
    @best is some(best) and (best.stars, best.fill_percent) >= (was.stars, was.fill_percent)
  }

  if played.id != @drawn.id or played.design.drawing != @drawn.design.drawing { return }
  if score.beats(@best) { @best = score }
}

pub proof fn reads_back(kept: KeptJob) { claim json.try_decode<KeptJob>(json.encode(kept)) == kept }
