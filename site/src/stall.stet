// The whole stall, and one tick of its life.
import ./physics/contact { Contact }
import ./physics/fish { Fish, place_at }
import ./physics/hands { Hands, Wish }
import ./physics/morag { Holding, Lie, Morag }
import ./physics/paper { Paper, Surroundings }
import ./physics/pinch
import ./physics/space { at }
import ./physics/sprayer
import ./rules/body { Place }
import ./rules/clench { Clench }
import ./rules/grip { Touch, Verdict, Way }
import ./rules/slime { Slime, Spot }
import ./rules/timing { second, tick }

// Things that touch trade a dab of slime about six times a second.
const ticks_per_dab = second / 6

// The sheet can't be changed until the fish has been off it for half a second.
const ticks_before_change = second / 2

// How a jammed fish springs out. That's always away from the near wall, which is what most often
// stops it or sends it back into the mitts.
const rebound = at(700.0, -200.0)

pub type Stall {
  pub readonly fish: Fish = Fish(at(680.0, 560.0)),
  pub readonly hands: Hands = Hands(Wish {}),
  pub readonly morag: Morag = Morag(),
  pub readonly paper: Paper = Paper(Morag().sheet()),
  pub readonly slime: Slime = Slime(),
  pub readonly is_on_ice: Bool = false,
  pub readonly is_sprayer_running: Bool = false,
  // What the mitts that are squeezing the fish are doing to it, if any are.
  pub readonly verdict: Verdict? = none,
  pub readonly clench: Clench = Clench(),
  ticks: Int = 0,
  // The ticks until the sheet may be changed.
  sheet_wait: Size = 0,
}

pub fn Stall.new() -> Stall { Stall {} }

pub fn Stall.seconds(self) -> F64 { F64(@ticks) * tick }

pub fn Stall.touches(self) -> List<Touch> { pinch.touches(@hands, @slime) }

// The way that the squeeze itself is driving the fish, as opposed to its weight or a jerk.
pub fn Stall.squirting(self) -> Way? {
  :slips(way) = try @verdict else return none
  if grip.judge(@touches(), 0) == :slips(way) { way } else { none }
}

pub fn Stall.can_change_sheet(self) -> Bool { @sheet_wait == 0 }

pub fn Stall.change_sheet(edit self) {
  claim @slime.all_dabs() == old @slime.all_dabs()

  // A press that comes too soon does nothing, and leaves nothing for later. Any other gives a sheet
  // that has caught, wiped and soaked up nothing.
  claim if old @sheet_wait > 0 {
    identical(self, old self)
  } else {
    @paper.is_unused() and @slime.paper == 0
  }

  // The new sheet is held as the old one was, and nothing else moves or loses a dab.
  claim identical(@paper.sheet, old @paper.sheet)
  claim every spot: Spot { spot == :paper or @slime.dabs(spot) == old @slime.dabs(spot) }
  claim identical(self, Stall { ..old self, paper: @paper, slime: @slime })

  // It makes no catch, and ends none.
  claim @paper.all_catches == old @paper.all_catches
  claim @paper.has_caught() == old @paper.has_caught()

  if not @can_change_sheet() { return }
  @paper.renew()
  @slime.bin_paper()
}

pub fn Stall.tick(edit self, wish: Wish) {
  claim @is_sprayer_running or @slime.all_dabs() == old @slime.all_dabs()

  // Wherever nothing rubs, the slime changes just if the water falls there, six times a second.
  claim every spot: Spot {
    (had, has) = (old @slime.dabs(spot), @slime.dabs(spot))
    is_rinsed = if spot is :fish(_) { has == min(had + 1, 6) } else { has < had or has == 0 }
    @is_rubbed(spot) or if @is_wet(spot) and @ticks % 80 == 0 { is_rinsed } else { has == had }
  }

  // Nothing but the water or a mitt can put slime on a place, even while the paper touches the
  // fish.
  claim every place: Place {
    if @slime.fish[place] > old @slime.fish[place] {
      @is_wet(:fish(place)) or is_handled(:fish(place), @hands)
    }
  }

  // The paper wipes the places that it has just come to bear, and no others.
  claim before Paper.note_touches(_, touched, _, _) {
    touched.is_empty() or any Paper.support(_, _, _) returned borne { borne == touched }
  }

  claim before Paper.wipe(_, touched) {
    any Paper.note_touches(_, noted, _, _) returned _ { noted == touched }
  }

  claim before Slime.wipe_all(_, wiped) {
    any Paper.wipe(_, _) returned fresh { fresh == wiped }
  }

  claim Slime.wipe_all.calls.size == 1
  claim before Slime.wipe_fish(_, place) {
    any Paper.wipe(_, _) returned fresh { fresh.has(place) }
  }

  // Whatever rubs, the total only rises if the fish is wet, and only falls if a mitt or the paper
  // is.
  claim if @slime.all_dabs() > old @slime.all_dabs() {
    any place: Place { @is_wet(:fish(place)) }
  }

  claim if @slime.all_dabs() < old @slime.all_dabs() {
    @is_wet(:mitt(:left)) or @is_wet(:mitt(:right)) or @is_wet(:paper)
  }

  // The paper keeps the catches that it has made, and makes none while the fish is on the ice.
  claim 0 <= @paper.catches - old @paper.catches <= if @is_on_ice { 0 } else { 1 }
  claim @paper.all_catches - old @paper.all_catches == @paper.catches - old @paper.catches

  // The sheet can be changed once the fish has been off it for half a second, whoever has it.
  claim @sheet_wait == if @paper.is_touching { 480 / 2 } else { max(old @sheet_wait - 1, 0) }

  // Nothing reaches the slime on the sheets that have been thrown away.
  claim @slime.bin == old @slime.bin

  // A catch is never handed over with the paper, so whoever gets it has to make their own.
  spec is_handed_over = wish.has_paper != old @hands.has_paper
  claim if is_handed_over { not @paper.has_caught() }
  claim before Morag.work(_, _, holding, lie, _) {
    if is_handed_over { holding != :fish_in_paper and lie != :in_her_paper }
  }

  // A full squeeze is timed while it has the fish, and no mitt has hold after three seconds of it.
  // No other squeeze is timed.
  spec is_full = wish.strength == 100 and wish.squeezing.size > 0 and not wish.has_paper
  claim if is_full and old @verdict is not none { @clench.ticks == old @clench.ticks + 1 }
  claim @verdict is none or @clench.ticks <= 3 * 480
  claim is_full or @clench.ticks == 0
  claim @clench.ticks <= old @clench.ticks + 1

  // Morag is told whether the player has the fish: in a grip, or off the ice and borne by nothing
  // but their own palms or paper.
  spec is_in_paper = old @paper.is_touching and not is_handed_over
  spec is_on_palms = old @hands.is_touching() and not is_in_paper
  spec is_borne = if wish.has_paper { is_in_paper } else { is_on_palms }
  spec is_players = old @verdict is not none or is_borne and not old @is_on_ice
  claim before Morag.work(_, _, _, lie, _) { (lie == :with_player) == is_players }

  // So nothing throws a fish that the player has, until a full squeeze has lasted three seconds.
  claim if is_players and old @clench.ticks < 3 * 480 { Fish.launch never called }

  // Nor one that they may yet catch. It has to have come down on the ice or in Morag's paper.
  spec has_come_down = old @is_on_ice or is_in_paper and not wish.has_paper
  claim before Morag.work(_, _, _, lie, _) {
    (lie is :on_ice | :in_her_paper) == (has_come_down and not is_players)
  }

  claim if not has_come_down and old @clench.ticks < 3 * 480 { Fish.launch never called }

  @ticks += 1
  if wish.has_paper != @hands.has_paper { @paper.hand_over() }
  @hands.follow(wish)
  @squeeze(wish)
  @morag.work(edit @fish, @what_morag_holds(), @lie(), @hands.center)
  is_paper_out = @carry_paper(wish)
  on_paper = @move_fish(is_paper_out)
  @paper.note_touches(on_paper, @fish, @paper_surroundings())
  @slime.wipe_all(@paper.wipe(on_paper))
  @sheet_wait = if @paper.is_touching { ticks_before_change } else { max(@sheet_wait - 1, 0) }

  @is_sprayer_running = sprayer.is_running(@hands)
  if @ticks % ticks_per_dab != 0 { return }
  @trade_slime()
  if @is_sprayer_running {
    @slime.rinse_all(sprayer.soaked(@hands, @fish, @paper.sheet))
  }
}

spec fn Stall.is_wet(self, spot: Spot) -> Bool {
  @is_sprayer_running and sprayer.falls_on(spot, @hands, @fish, @paper.sheet)
}

// Whether a spot is touching something that it can trade slime with.
spec fn Stall.is_rubbed(self, spot: Spot) -> Bool {
  is_handled(spot, @hands) or @paper.is_touching and spot is :fish(_) | :paper
}

// Whether a spot is a mitt that's on the fish or the paper, or is what such a mitt is on.
spec fn is_handled(spot: Spot, hands: Hands) -> Bool {
  match spot {
    :fish(place) => any mitt in hands.mitts {
      mitt.touched() is some(along) and place_at(along) == place
    }
    :mitt(side) => hands.has_paper
      or any mitt in hands.mitts { mitt.side == side and mitt.touched() is not none }
    :paper => hands.has_paper
  }
}

fn Stall.squeeze(edit self, wish: Wish) {
  claim if wish.is_full_squeeze() and old @verdict is not none {
    @clench.ticks == old @clench.ticks + 1
  }

  claim wish.is_full_squeeze() or @clench.ticks == 0
  claim @clench.ticks <= old @clench.ticks + 1

  // The fish springs out just if it's still in the mitts after three seconds, and toward Morag.
  spec was_held = old @verdict is not none
  claim if (was_held or pinch.is_in_a_fist(@hands, old @fish)) and @clench.ticks > 3 * 480 {
    every bead in @fish.beads { bead.velocity.x > 0.0 }
  } else {
    identical(@fish, old @fish)
  }

  @hands.squeeze(wish, @squirting() is not none or @clench.is_tight())
  is_in_mitts = @verdict is not none or pinch.is_in_a_fist(@hands, @fish)
  @clench.tick(wish.is_full_squeeze(), is_in_mitts)
  if is_in_mitts and @clench.is_jammed() { @fish.launch(rebound) }
}

fn Stall.what_morag_holds(self) -> Holding {
  if @hands.has_paper { return :nothing }
  if @paper.has_caught() { :fish_in_paper } else { :empty_paper }
}

// A fish that's only propped on a mitt, and lies on the ice or in Morag's paper, is loose too.
pub fn Stall.lie(self) -> Lie {
  if @verdict is not none { return :with_player }
  if @is_on_ice { return :on_ice }
  if @paper.is_touching {
    return if @hands.has_paper { :with_player } else { :in_her_paper }
  }

  if @hands.is_touching() and not @hands.has_paper { :with_player } else { :in_air }
}

// Returns whether the paper is held out for the fish, which it isn't while it's being handed over.
fn Stall.carry_paper(edit self, wish: Wish) -> Bool {
  if @hands.has_paper { return @paper.follow(@hands.sheet(wish)) }
  @paper.follow(@morag.sheet()) and @morag.is_catching()
}

fn Stall.paper_surroundings(self) -> Surroundings {
  Surroundings {
    is_on_ice: @is_on_ice,
    is_on_mitts: @hands.is_touching(),
    is_morag_holding: @morag.task == :holding,
  }
}

// Returns the places that touch the paper.
fn Stall.move_fish(edit self, is_paper_out: Bool) -> List<Place> {
  // Every touch goes by the slime as it really lies, and every grip by the squeeze's real clock.
  claim before Contact.resolve(_, _, counted) { counted == old @slime }
  claim before pinch.resolve(_, _, counted, timed) {
    counted == old @slime and timed == old @clench
  }

  @fish.begin_tick()
  @hands.support(edit @fish, @slime)
  @verdict = pinch.resolve(edit @hands, edit @fish, @slime, @clench)
  on_paper = if is_paper_out { @paper.support(edit @fish, @slime) } else { List<Place>() }
  @is_on_ice = contact.lie_on_ice(edit @fish, @slime)
  contact.stay_between_walls(edit @fish)
  @fish.end_tick()
  if @is_on_ice or @hands.is_touching() or @paper.is_touching { @fish.settle() }
  if @is_on_ice { @fish.roll_upright() }
  on_paper
}

fn Stall.trade_slime(edit self) {
  claim @slime.all_dabs() == old @slime.all_dabs()
  claim identical(self, Stall { ..old self, slime: @slime })
  claim every spot: Spot {
    is_handled(spot, @hands) or @slime.dabs(spot) == old @slime.dabs(spot)
  }

  for mitt in @hands.mitts {
    if mitt.touched() is some(along) { @slime.smear(place_at(along), mitt.side) }
    if @hands.has_paper { @slime.wipe_mitt(mitt.side) }
  }
}
