// The passes between the player and Morag, which take turns.
import ./flight { Holder }

pub type Rally {
  // The passes since the fish last touched the ice.
  pub readonly passes: Size = 0,
  // Once she has had the fish, there's no next pass until she has thrown it.
  is_her_turn: Bool = false,
}

pub fn Rally.new() -> Rally { Rally {} }

pub fn Rally.note_catch(edit self, from: Holder, by: Holder) {
  is_pass = if by == :morag {
    from is :mitts | :own_paper and not @is_her_turn
  } else {
    from == :her_throw
  }

  if is_pass { @passes += 1 }
}

pub fn Rally.note_holder(edit self, holder: Holder) {
  match holder {
    :ice => self = Rally()
    :morag => @is_her_turn = true
    :her_throw => @is_her_turn = false
    :mitts | :own_paper => {}
  }
}
