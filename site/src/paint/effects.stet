// The arc of sand, the splashes, the wake and the cloud from the doors. They're only for show, and
// hold none of the sand that the rules count.
import browser
import math { tau }
import random
import vectors { vec2 }
import /site/src/rules/doors { dump_reach }
import /site/src/rules/dredger { Dredger, splash_radius, spray_rate }
import /site/src/rules/grid { Point, cell_at, unit_toward }
import /site/src/rules/tide { tick_seconds }
import /site/src/rules/voyage { Voyage }
import ./pen { Pen, add_disc, disc, fill_path }

const flight_seconds = 0.42
const grains_per_tick = 12

// Progress runs from 0 to 1, in both of these.
data Grain { from: Point, to: Point, size: F64, progress: F64 }
data Puff { kind: PuffKind, position: Point, drift: Point, progress: F64 = 0.0 }

table PuffKind | color: Str | seconds: F64 | radius: F64 | opacity: F64 | is_airborne: Bool {
  wake         | "#ffffff"  | 1.5          | 1.1         | 0.3          | false
  silt         | "#d9c48c"  | 2.2          | 2.4         | 0.16         | false
  cloud        | "#c9a966"  | 1.2          | 2.0         | 0.2          | false
  splash       | "#ffffff"  | 0.6          | 1.2         | 0.7          | true
  dust         | "#e5bd6f"  | 0.7          | 1.3         | 0.6          | true
}

pub type Effects { rng: random.Rng, grains: List<Grain> = [], puffs: List<Puff> = [] }

pub fn Effects.new() -> Effects { Effects { rng: random.new(1) } }

// Moves on by one tick, and adds whatever the boat has just stirred up.
pub fn Effects.advance(edit self, voyage: Voyage) {
  for edit grain in @grains { grain.progress += tick_seconds / flight_seconds }
  for edit puff in @puffs {
    puff.progress += tick_seconds / puff.kind.seconds
    puff.position += puff.drift * tick_seconds
  }

  if @grains.first_where(grain => grain.progress >= 1.0).map(grain => grain.to) is some(place) {
    is_wet = voyage.works.seabed.heights[cell_at(place)] < voyage.water_level()
    @puff(if is_wet { :splash } else { :dust }, place, 4.0)
  }

  @grains.retain(grain => grain.progress < 1.0)
  @puffs.retain(puff => puff.progress < 1.0)
  if voyage.ending is not none { return }
  @throw_grains(voyage.dredger)
  @stir_water(voyage)
}

fn Effects.throw_grains(edit self, dredger: Dredger) {
  muzzle = dredger.nozzle() + unit_toward(dredger.bearing) * 1.5
  for _ in 0..(grains_per_tick * dredger.flow).ceil_div(spray_rate) {
    // Most of the sand keeps to the middle of the jet, and the strays are the small grains.
    stray = @rng.float().powi(2)
    @grains.push(Grain {
      from: muzzle,
      to: dredger.landing() + @any_direction() * (1.3 * splash_radius * stray),
      size: 0.55 - 0.42 * stray,
      progress: @rng.float() * tick_seconds / flight_seconds,
    })
  }
}

fn Effects.stir_water(edit self, voyage: Voyage) {
  boat = voyage.dredger.boat
  speed = boat.velocity.length()
  if @rng.float() < speed / 9.0 { @puff(:wake, boat.pose.ahead(-2.8), 0.8) }
  if @rng.float() < speed / 20.0 { @puff(:wake, boat.pose.ahead(2.8), 1.4) }
  if voyage.dredger.intake > 0 and @rng.chance(0.25) { @puff(:silt, boat.pose.ahead(-1.5), 1.6) }
  if voyage.dredger.dumped > 0 {
    @puff(:cloud, boat.pose.position + @any_direction() * (0.7 * dump_reach), 1.6)
  }

  if voyage.sounding().is_aground() and @rng.float() < speed / 3.0 {
    @puff(:dust, boat.pose.ahead(@rng.float() * 6.0 - 3.0), 3.0)
  }

  for _ in 0..(voyage.knock * 2.0).to_int_clamped(0, 12) {
    @puff(:splash, boat.pose.ahead(@rng.float() * 6.0 - 3.0), 6.0)
  }
}

fn Effects.puff(edit self, kind: PuffKind, position: Point, speed: F64) {
  drift = @any_direction() * (speed * @rng.float())
  @puffs.push(Puff { kind, position, drift })
}

fn Effects.any_direction(edit self) -> Point { unit_toward(@rng.float() * tau) }

pub fn Effects.paint_puffs(self, pen: Pen, is_airborne: Bool) {
  for puff in @puffs {
    if puff.kind.is_airborne != is_airborne { continue }
    pen.global_alpha = puff.kind.opacity * (1.0 - puff.progress)
    fill_path(pen, disc(puff.position, puff.kind.radius * (0.35 + puff.progress)), puff.kind.color)
  }

  pen.global_alpha = 1
}

// Height is shown by lifting a grain up the screen, while its shadow stays on the ground.
pub fn Effects.paint_arc(self, pen: Pen) {
  (shadows, undersides, tops) = (Path2D(), Path2D(), Path2D())
  for grain in @grains {
    ground = grain.from.mix(grain.to, grain.progress)
    height = (grain.to - grain.from).length() * 0.8 * grain.progress * (1.0 - grain.progress)
    radius = grain.size * (0.5 + 0.7 * grain.progress)
    add_disc(shadows, ground + vec2(0.15, 0.15) * height, radius)
    add_disc(undersides, ground - vec2(0.0, height), radius)
    add_disc(tops, ground - vec2(0.1, height + 0.16), radius * 0.72)
  }

  fill_path(pen, shadows, "#06243a30")
  fill_path(pen, undersides, "#c98f3c")
  fill_path(pen, tops, "#fbdc8e")
}
