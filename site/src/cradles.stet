// What the umpire and a show come to between them, for a cradle or a dangle.
import ./show { Show, Sight }
import ./stall { Stall }
import ./umpire { Umpire }

// Nobody tips for either unless, in that very tick, the mitts have the fish and nothing else does.
pub proof fn is_paid_only_on_the_mitts(show: Show, umpire: Umpire, stall: Stall) {
  spec after = watched(show, umpire, stall)
  claim every number, was in show.customers {
    is_paid = was.is_waiting() and after.customers[number].fate is :served(_)
    if is_paid and was.request.trick is :cradle | :dangle {
      stall.hands.is_touching() and not stall.is_on_ice and not stall.paper.is_touching
    }
  }
}

fn watched(take show: Show, umpire: Umpire, stall: Stall) -> Show {
  var judge = copy umpire
  calls = judge.watch(stall)
  show.tick(Sight(judge, calls, stall.slime.on_fish()))
  show
}
