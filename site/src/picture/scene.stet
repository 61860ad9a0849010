// Everything that moves, from the back of the stall to the front.
import ../flourishes { Flourishes }
import ../stall { Stall }
import ./bursts
import ./guides
import ./mitts
import ./morag
import ./paper
import ./pen { Pen }
import ./salmon
import ./water

pub fn draw(pen: Pen, stall: Stall, flourishes: Flourishes) {
  morag.draw_body(pen, stall.morag, stall.fish.center())
  if flourishes.remark is some(remark) {
    bursts.draw_remark(pen, remark, morag.above_head(stall.morag))
  }

  salmon.draw_shadow(pen, stall.fish)
  mitts.draw_backs(pen, stall.hands, stall.fish)
  paper.draw_back(pen, stall.paper)
  salmon.draw(pen, stall.fish, stall.slime, alarm(stall))
  paper.draw_front(pen, stall.paper, stall.slime.paper)
  morag.draw_gloves(pen, stall.morag)
  mitts.draw_pads(pen, stall.hands, stall.fish, stall.slime)
  guides.draw(pen, stall)
  if stall.is_sprayer_running { water.draw_water(pen, stall.seconds()) }
  for burst in flourishes.bursts { bursts.draw(pen, burst) }
}

fn alarm(stall: Stall) -> F64 {
  hardest = stall.touches().map(touch => touch.squeeze).max() else 0
  F64(hardest) / 100.0
}
