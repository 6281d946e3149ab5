// What a voyage sets out to do: one of the five jobs, or one that a player drew. In the code a
// `job` may be either, a `stock` is one of the five, and a `drawn` is a player's.
import ./design { DrawnJob, tide_seconds }
import ./drawing { Drawing }
import ./plan { Plan }
import ./stock_jobs { StockJob }
import ./tide { Tide }

pub type Job = stock(StockJob) | drawn(DrawnJob)

pub fn Job.title(self) -> Str {
  match self {
    :stock(stock) => stock.title
    :drawn(drawn) => drawn.design.name
  }
}

pub fn Job.brief(self) -> Str {
  match self {
    :stock(stock) => stock.brief
    :drawn(_) => "Drawn by hand, in open water with plenty of sand."
  }
}

pub fn Job.next(self) -> Job? {
  :stock(stock) = self else return none
  :stock(try stock.next())
}

pub fn Job.plan(self) -> Plan {
  match self {
    :stock(stock) => stock.plan()
    :drawn(drawn) => plan_for(drawn.design.drawing)
  }
}

// The sea is Tern Cay's, without its reefs.
pub fn plan_for(drawing: Drawing) -> Plan {
  sea = StockJob.tern_cay.plan()
  tide = Tide { ..sea.tide, seconds: u16(tide_seconds(drawing.area())) }
  Plan { ..sea, tide, outline: :cells(drawing.cells()), features: [] }
}
