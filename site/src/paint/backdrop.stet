// Paints the sea that a job is drawn on, as it is before there's an outline.
import browser
import /site/src/rules/drawing { Drawing }
import /site/src/rules/dredger { Dredger }
import /site/src/rules/grid { columns, rows }
import /site/src/rules/harbor { Harbor }
import /site/src/rules/job { plan_for }
import /site/src/rules/terrain { first_seabed }
import ./pen { Pen }
import ./port { paint_harbor }
import ./sea { paint_land }
import ./tint { water_tint }
import ./vessel { paint_dredger }

pub const pixels_per_cell = 14

pub fn paint_backdrop(pen: Pen) {
  plan = plan_for(Drawing())
  (seabed, harbor) = (first_seabed(plan), Harbor(plan.harbor_row))
  high_water = Int(plan.tide.high_water)
  pen.set_transform(pixels_per_cell, 0, 0, pixels_per_cell, 0, 0)
  pen.line_cap = :round
  pen.line_join = :round
  pen.draw_image(water_tint(seabed, high_water), 0, 0, columns, rows)
  paint_land(pen, seabed, high_water, high_water, 0.0)
  paint_harbor(pen, harbor, 0.0)
  paint_dredger(pen, Dredger(harbor.departure()), 0, 0.0)
}
