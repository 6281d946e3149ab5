import ./grid { cell_at, cell_count }
import ./stock_jobs { StockJob }
import ./voyage { Voyage }

test "every job starts with its sand at rest, and its outline under water" {
  for stock in StockJob.all {
    plan = stock.plan()
    var seabed = first_seabed(plan)
    expect not seabed.slump()
    for cell in 0..cell_count {
      if plan.outline.covers(cell) { expect seabed.heights[cell] < plan.tide.high_water }
    }
  }
}

test "the harbor floats a full boat at low water" {
  for stock in StockJob.all {
    plan = stock.plan()
    expect first_seabed(plan).heights[cell_at(Harbor(plan.harbor_row).center)] <= -200
  }
}

// Players' results were earned on these seas. The sums are of the sand's heights, the rock's, and
// the numbers of the cells that count as fill and as spill.
fn sums_of(stock: StockJob) -> (Int, Int, Int, Int) {
  voyage = Voyage(:stock(stock))
  seabed = voyage.works.seabed
  (seabed.heights.sum(), seabed.rock.sum(), voyage.site.plot.sum(), voyage.site.fairway.sum())
}

test sums_of {
  :tern_cay => (-1_242_191, -3_471_133, 1_315_555, 38_319_108)
  :sickle   => (-1_016_230, -3_567_627, 2_149_070, 37_148_109)
  :sisters  => (-1_152_719, -3_139_047, 1_792_575, 36_983_367)
  :starfish => (-1_037_978, -3_366_969, 2_354_935, 36_764_183)
  :noose    => (-1_103_311, -2_163_063, 2_987_850, 35_898_881)
}
