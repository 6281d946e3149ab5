// What a voyage sets out to do: one of the five jobs, or one that a player drew.
import ./design { DrawnJob, tide_seconds }
import ./drawing { Drawing }
import ./jobs { Job, Plan }
import ./tide { Tide }

pub type Assignment = stock(Job) | drawn(DrawnJob)

pub fn Assignment.title(self) -> Str {
  match self {
    :stock(job) => job.title
    :drawn(job) => job.design.name
  }
}

pub fn Assignment.brief(self) -> Str {
  match self {
    :stock(job) => job.brief
    :drawn(_) => "Drawn by hand, in open water with plenty of sand."
  }
}

pub fn Assignment.next(self) -> Job? {
  if self is :stock(job) { job.next() } else { none }
}

pub fn Assignment.plan(self) -> Plan {
  match self {
    :stock(job) => job.plan()
    :drawn(job) => plan_for(job.design.drawing)
  }
}

// The sea is Tern Cay's, without its reefs.
pub fn plan_for(drawing: Drawing) -> Plan {
  sea = Job.tern_cay.plan()
  tide = Tide { ..sea.tide, seconds: u16(tide_seconds(drawing.area())) }
  Plan { ..sea, tide, outline: :cells(drawing.cells()), features: [] }
}
