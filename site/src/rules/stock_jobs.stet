// The five jobs that come with the game, each with an outline to fill and something in the way.
import math { pi, tau }
import vectors { vec2 }
import ./grid { unit_toward }
import ./plan { Plan }
import ./shape { Shape }
import ./tide { Tide }

pub table StockJob | title: Str    | brief: Str {
  tern_cay         | "Tern Cay"    | "Open water and plenty of sand. Find out what the spray does to the hull."
  sickle           | "The Sickle"  | "A sandbar lies across the way home. Cut a channel while the tide is high."
  sisters          | "The Sisters" | "The sand is beyond the reef, and the only gap runs between your two islands."
  starfish         | "Starfish"    | "Five thin arms on a spring tide. It takes a steady hand on the nozzle."
  noose            | "The Noose"   | "The deep sand is all in the lagoon. Leave yourself a way out of it."
}

pub fn StockJob.next(self) -> StockJob? { StockJob.all.get(Int(self) + 1) }

pub fn StockJob.plan(self) -> Plan {
  match self {
    :tern_cay => tern_cay()
    :sickle => sickle()
    :sisters => sisters()
    :starfish => starfish()
    :noose => noose()
  }
}

fn tern_cay() -> Plan {
  Plan {
    tide: Tide { high_water: 120, seconds: 150 },
    harbor_row: 40.0,
    outline: :shapes([
      :disc(vec2(68.0, 33.0), 8.0),
      :spit(vec2(72.0, 36.0), vec2(81.0, 41.0), 5.5, 3.5),
    ]),
    features: [
      :reef(:disc(vec2(108.0, 14.0), 2.5), 190.0),
      :reef(:disc(vec2(113.0, 19.0), 1.0), 110.0),
    ],
  }
}

fn sickle() -> Plan {
  Plan {
    tide: Tide { high_water: 120, seconds: 180 },
    harbor_row: 26.0,
    outline: :shapes([
      :horseshoe(vec2(80.0, 36.0), 15.0, 3.0, pi, 1.25),
      :horseshoe(vec2(82.0, 36.0), 14.0, 4.0, pi, 2.2),
    ]),
    features: [
      :sandbar(:spit(vec2(48.0, -5.0), vec2(43.0, 38.0), 2.5, 1.5), 10.0),
      :sandbar(:spit(vec2(43.0, 38.0), vec2(50.0, 77.0), 1.5, 3.0), 10.0),
    ],
  }
}

fn sisters() -> Plan {
  Plan {
    tide: Tide { high_water: 120, seconds: 180 },
    harbor_row: 50.0,
    outline: :shapes([
      :spit(vec2(63.0, 21.5), vec2(69.0, 28.0), 7.0, 4.0),
      :spit(vec2(61.0, 49.5), vec2(57.0, 41.5), 7.0, 4.0),
    ]),
    features: [
      :reef(:spit(vec2(58.0, -5.0), vec2(63.0, 11.0), 3.0, 1.5), 175.0),
      :reef(:spit(vec2(60.0, 60.0), vec2(54.0, 77.0), 1.5, 3.0), 175.0),
      :deep_sand(:disc(vec2(102.0, 36.0), 34.0)),
    ],
    sand_depth: 20.0,
  }
}

fn starfish() -> Plan {
  center = vec2(72.0, 37.0)
  Plan {
    tide: Tide { high_water: 150, seconds: 210 },
    harbor_row: 20.0,
    outline: :shapes(List.filled_by(5, arm => {
      Shape.spit(center, center + unit_toward(F64(arm) * tau / 5.0 - 1.4) * 16.0, 4.0, 2.6)
    })),
    features: [
      :reef(:disc(vec2(38.0, 48.0), 2.0), 230.0),
      :reef(:spit(vec2(106.0, 12.0), vec2(114.0, 20.0), 1.0, 2.0), 120.0),
      :sandbar(:spit(vec2(36.0, 6.0), vec2(42.0, 24.0), 3.0, 1.0), 30.0),
    ],
  }
}

fn noose() -> Plan {
  center = vec2(70.0, 36.0)
  Plan {
    tide: Tide { high_water: 100, seconds: 240 },
    harbor_row: 36.0,
    outline: :shapes([:horseshoe(center, 20.0, 2.7, -0.6, 0.38)]),
    features: [:deep_sand(:disc(center, 18.0))],
    sand_depth: 40.0,
  }
}
