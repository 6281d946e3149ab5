// The drawn jobs that this browser keeps. Each has a key of its own, so two tabs that save at the
// same moment can't lose each other's. A change starts from what's stored, and not from
// `kept_jobs`, which may not have heard of another tab's save yet.
import json
import storage
import widgets/toasts
import ./rules/design { Design, DrawnJob }
import ./rules/kept { KeptJob }
import ./rules/score { Score }

const prefix = "job/"

// The newest is first.
pub var kept_jobs = read_all()

live other_tabs = storage.watch(prefix, on.outside_change: @kept_jobs = read_all())

// A job that can't be read isn't listed, and is left as it is.
fn read_all() -> List<KeptJob> {
  kept = Storage.keys(:local).filter_map(key => find(try key.strip_prefix(prefix)))
  kept.sorted_by(it => it.rank).reversed()
}

pub fn find(id: Str) -> KeptJob? {
  kept = try json.try_decode<KeptJob>(try Storage.get(:local, "{prefix}{id}"))
  if kept.drawn.id == id { kept } else { none }
}

pub fn find_design(design: Design) -> KeptJob? {
  read_all().first_where(kept => kept.drawn.design == design)
}

// These two return whether the browser stored the job.
pub fn add(drawn: DrawnJob) -> Bool { store(KeptJob(drawn, next_rank())) }

// `kept` has to come straight from `find`, with no wait between.
pub fn revise(take kept: KeptJob, design: Design) -> Bool {
  kept.revise(design)
  store(kept)
}

fn store(kept: KeptJob) -> Bool {
  write(kept.drawn.id, kept, "This browser wouldn't store the job. You can still play it.")
}

// The clock alone could be set back.
fn next_rank() -> Int { max(Clock.now().ms(), (read_all().first()?.rank else 0) + 1) }

// A job that has been deleted meanwhile stays deleted.
pub fn record(played: DrawnJob, score: Score) {
  var kept = find(played.id) else return
  kept.record(played, score)
  _ = write(played.id, kept, "This browser wouldn't store the result.")
}

pub fn delete(id: Str) { _ = write(id, none, "This browser wouldn't delete the job.") }

fn write(id: Str, kept: read KeptJob?, if_refused: Str) -> Bool {
  is_stored = Storage.set(:local, "{prefix}{id}", kept.map(it => json.encode(it)))
  if not is_stored { toasts.show(if_refused, kind: :error, duration: 10s) }
  @kept_jobs = read_all()
  is_stored
}
