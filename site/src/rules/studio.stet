// The round of tying, dipping and opening, which moves on ten times a second.
import ./cloth { Cloth, airs_only_the_exposed, soaks_only_by_touch, soaks_whole_without_line }
import ./dye { gale }
import ./grid { patch_count }
import ./moves { Move, Refusal }
import ./phase { Phase }
import ./tying { Tying }
import ./waterline { Waterline }
import ./weather { Weather }

pub const moment = 100ms

// Each move takes this many moments to make from a plan, or to undo.
const moments_a_move = 5

const moments_to_sink = 8
const faintest_stain = 1500

pub type Studio {
  pub readonly cloth: Cloth,
  pub readonly phase: Phase = :tying,
  pub readonly dips: Int = 0,
  // How many times the bundle has been squeezed in this dip.
  pub readonly squeezes: u8 = 0,
  // How many of the moves of the bundle on the table were made by hand. They're its last ones,
  // since a plan starts from flat.
  pub readonly hand_moves: Int = 0,
  // This goes up whenever the dye or the count of dips may have changed.
  pub readonly dye_version: Int = 0,
  // The version that the dye had when the cloth last went into the vat.
  dipped_version: Int = 0,
  // All the green dye that's in the cloth, now and when it last left the vat.
  green: Int = 0,
  green_when_lifted: Int = 0,
  // What's left of a tying that the studio is doing by itself, and whether it then dips the bundle.
  plan: Tying? = none,
  dips_after_plan: Bool = false,
  // How the cloth was tied when it last went into the vat.
  last_tying: Tying = Tying {},
  moments_in_phase: Int = 0,
  weather: Weather = Weather(),
}
  // The cloth is only ever hung up with every patch back in its place.
  claim if @phase == :hanging { @cloth.is_open() }
  claim @green == green_in(@cloth)
  claim 0 <= @hand_moves <= if @phase == :tying { @cloth.bundle.moves.size } else { 0 }
  claim @phase == :tying or (@plan is none and not @dips_after_plan)
  // Only time changes a patch's dye, whether it's waited out or skipped. Nothing else that a hand
  // does can, short of changing cloths.
  claim every method except [start_on, pass_moment, skip_wait] {
    @cloth.dyes == (old self).cloth.dyes
  }
  // The picture and the shelf go by the version, so neither can miss a change.
  claim every method {
    @dye_version >= old @dye_version
      and (@dye_version > old @dye_version
        or (@cloth.dyes == (old self).cloth.dyes and @dips == old @dips))
  }
  // A bundle stays tied just as it is, from when it's dipped until it's shaken open.
  claim every method except [start_on] {
    if old @phase is :soaking | :lifted { identical(@cloth.bundle, (old self).cloth.bundle) }
  }
  // The waterline can't be changed in the vat, and is gone once the bundle is shaken open.
  claim every method except [start_on] {
    if old @phase == :soaking { identical(@cloth.waterline, (old self).cloth.waterline) }
  }
  claim if @phase is :opening | :hanging { @cloth.waterline is none }
  // While over a tenth of the last dip is still green, nothing begins another from the air. The
  // cloth can only go back to finish that dip, and only if it hasn't been shaken open.
  claim every method except [start_on, enter] {
    if old @phase is :lifted | :opening | :hanging and old @green * 10 > old @green_when_lifted {
      (@dips, @squeezes, @dips_after_plan) == (old @dips, old @squeezes, old @dips_after_plan)
        and (@phase != :soaking or old @phase == :lifted)
    }
  }
  // The last dip is all the wet dye that the cloth had as it left the vat.
  claim every method except [start_on, enter] {
    has_left_vat = old @phase == :soaking and @phase != :soaking
    @green_when_lifted == if has_left_vat { @green } else { old @green_when_lifted }
  }

pub fn Studio.new() -> Studio { Studio { cloth: Cloth() } }

// Puts another cloth on the table, whatever was happening to the last one.
pub fn Studio.start_on(edit self, take cloth: Cloth, dips: Int) {
  claim identical(@cloth, cloth) and @dips == dips and @is_in_hand()

  self = Studio { green: green_in(cloth), cloth, dips, dye_version: @dye_version + 1 }
}

fn green_in(cloth: Cloth) -> Int { cloth.dyes.sum(dye => Int(dye.green)) }

// Whether the cloth has gone into the vat, or back into it, since its dye had this version.
pub fn Studio.was_dipped_since(self, version: Int) -> Bool { @dipped_version > version }

// Whether the cloth is on the table, and free for a hand to work on.
pub fn Studio.is_in_hand(self) -> Bool {
  @phase == :tying and @plan is none and not @dips_after_plan
}

pub fn Studio.tie(edit self, move: Move) fails Refusal {
  claim if fails { identical(self, old self) }
  claim if succeeds and old @is_in_hand() {
    identical(
      @cloth.waterline,
      if move.tool.is_binding { (old self).cloth.waterline } else { none },
    )
  }

  if not @is_in_hand() { return }
  @cloth.tie(move)
  @hand_moves += 1
}

// Undoing also gives up any plan.
pub fn Studio.undo(edit self) {
  spec undoes_shaping = old @phase == :tying
    and (old self).cloth.bundle.moves.last() is some(move)
    and not move.tool.is_binding
  claim identical(@cloth.waterline, if undoes_shaping { none } else { (old self).cloth.waterline })

  if @phase != :tying { return }
  (@plan, @dips_after_plan) = (none, false)
  @hand_moves = max(@hand_moves - 1, 0)
  @cloth.untie()
}

pub fn Studio.can_set_waterline(self) -> Bool { @is_in_hand() or @phase == :lifted }

// A waterline isn't a move, so nothing else changes.
pub fn Studio.set_waterline(edit self, line: Waterline) fails Refusal {
  spec has_any_under = any spot in (old self).cloth.bundle.layout.pile.spots {
    line.distance_past(spot.at) < 0.0
  }

  claim fails == (old @can_set_waterline() and not has_any_under)
  claim if fails { identical(self, old self) }
  claim if succeeds and old @can_set_waterline() { identical(@cloth.waterline, some(line)) }
  claim identical(self, Studio { ..old self, cloth: @cloth })
  claim identical(@cloth.bundle, (old self).cloth.bundle)

  if @can_set_waterline() { @cloth.set_waterline(line) }
}

pub fn Studio.remove_waterline(edit self) {
  if @can_set_waterline() { @cloth.remove_waterline() }
}

// Lays the cloth flat on the table, and starts to tie it this way.
pub fn Studio.follow(edit self, take tying: Tying) {
  if @phase is not (:tying | :hanging) { return }
  @enter(:tying)
  @hand_moves = 0
  while not @cloth.is_open() { @cloth.untie() }
  @cloth.remove_waterline()
  (@plan, @dips_after_plan) = (tying, false)
  @end_plan_if_tied()
}

// A plan's waterline is set last, since a shaping would remove it.
fn Studio.end_plan_if_tied(edit self) {
  proved require @phase == :tying

  plan = @plan else return
  if not plan.moves.is_empty() { return }
  if plan.waterline is some(line) {
    @cloth.set_waterline(line) catch _ {
      panic("a plan's waterline has been set on its bundle before")
    }
  }

  @plan = none
}

// A bundle that's still being tied goes in once it's done. One that's put back below 90%
// carries on with the same dip.
pub fn Studio.dip(edit self) {
  claim if old @is_in_hand() or old @phase == :lifted { @phase == :soaking }
  claim if old @is_in_hand() or (old @phase == :lifted and old @is_nine_tenths_turned()) {
    @dips == old @dips + 1 and @squeezes == 0
  }

  claim identical(@cloth, old @cloth)

  if @phase is not (:tying | :lifted) { return }
  @dips_after_plan = @plan is not none
  if @dips_after_plan { return }

  if @phase == :tying or @is_nine_tenths_turned() {
    @dips += 1
    @squeezes = 0
  }

  @dye_version += 1
  @dipped_version = @dye_version
  @last_tying = Tying { moves: @cloth.bundle.moves, waterline: @cloth.waterline }
  @hand_moves = 0
  @enter(:soaking)
}

pub fn Studio.can_dip_again(self) -> Bool { @phase == :hanging and @is_nine_tenths_turned() }

// Takes the cloth off the line, ties it just as it was, and dips it just as far.
pub fn Studio.dip_again(edit self) {
  if not @can_dip_again() { return }
  @follow(@last_tying)
  @dip()
}

pub fn Studio.squeeze(edit self) {
  if @phase == :soaking and @squeezes < u8.max_value() { @squeezes += 1 }
}

// The bundle has to sink first, so a double click can't dip it and lift it still white.
pub fn Studio.can_lift(self) -> Bool { @phase == :soaking and @moments_in_phase >= moments_to_sink }

pub fn Studio.lift(edit self) {
  if not @can_lift() { return }
  @green_when_lifted = @green
  @enter(:lifted)
}

pub fn Studio.shake_open(edit self) {
  if @phase != :lifted { return }
  @cloth.remove_waterline()
  @enter(:opening)
}

pub fn Studio.take_down(edit self) {
  if @phase == :hanging { @enter(:tying) }
}

fn Studio.enter(edit self, phase: Phase) {
  proved require phase != :hanging or @cloth.is_open()
  proved require phase == :tying or (@plan is none and not @dips_after_plan and @hand_moves == 0)
  proved require phase is not (:opening | :hanging) or @cloth.waterline is none

  @phase = phase
  @moments_in_phase = 0
}

// `shaking` is how hard the cloth is being flapped, from 0 to 1.
pub fn Studio.pass_moment(edit self, shaking: F64 = 0.0) {
  // Nothing turns blue in the vat or within 6 patches of it, and no dye gets in anywhere else.
  claim every patch in 0..patch_count {
    (now, before) = (@cloth.dyes[patch], (old self).cloth.dyes[patch])
    if old @phase == :soaking and not (old self).cloth.is_clear_of_vat(patch) {
      now.blue == before.blue
    } else {
      now.green + now.blue == before.green + before.blue
    }
  }

  // Nothing that's under the water turns blue.
  claim every patch in 0..patch_count {
    if old @phase == :soaking and (old self).cloth.is_under(patch) {
      @cloth.dyes[patch].blue == (old self).cloth.dyes[patch].blue
    }
  }

  claim if old @phase == :soaking {
    soaks_only_by_touch((old self).cloth, @cloth.dyes)
      and soaks_whole_without_line((old self).cloth, @cloth.dyes, old @squeezes)
  } else {
    airs_only_the_exposed((old self).cloth, @cloth.dyes)
  }

  if @phase == :soaking or @green > 0 {
    breezes = @weather.breezes(@phase, @moments_in_phase, shaking)
    @cloth.wait_in(if @phase == :soaking { :vat(@squeezes) } else { :air }, breezes)
    @green = green_in(@cloth)
    @dye_version += 1
  }

  @moments_in_phase += 1
  if @moments_in_phase % moments_a_move == 1 { @make_next_move() }
}

fn Studio.make_next_move(edit self) {
  if @phase == :opening {
    if @cloth.is_open() { @enter(:hanging) } else { @cloth.untie() }
  } else if edit @plan is some(plan) {
    @cloth.tie(plan.moves.remove(0)) catch _ {
      panic("a plan's moves have all been made from flat before")
    }

    @end_plan_if_tied()
  } else if @dips_after_plan {
    @dip()
  }
}

// Whether the cloth has left the vat with green that would still turn if it were left alone.
pub fn Studio.can_skip_wait(self) -> Bool {
  match @phase {
    :tying | :soaking => false
    :lifted => @cloth.has_exposed_green()
    :opening | :hanging => @green > 0
  }
}

// Does at once what waiting would. Only exposed patches turn, so a bundle that's coming undone is
// opened first.
pub fn Studio.skip_wait(edit self) {
  // No patch gains or loses any dye.
  claim every patch, was in (old self).cloth.dyes {
    @cloth.dyes[patch].green + @cloth.dyes[patch].blue == was.green + was.blue
  }

  // At the vat, all the green that the air can reach turns, and no other.
  claim if old @phase == :lifted {
    every patch, contact in @cloth.bundle.contacts {
      @cloth.dyes[patch].green
        == if contact.is_exposed() { 0 } else { (old self).cloth.dyes[patch].green }
    }
  }

  // Once the bundle has been shaken open, all of it turns, and none does before it's hung up.
  claim if old @phase is :opening | :hanging {
    every dye in @cloth.dyes { dye.green == 0 }
  }

  claim @phase == if old @phase == :opening and old @green > 0 { Phase.hanging } else { old @phase }

  // It isn't a dip, and it leaves the waterline where it is.
  claim (@dips, @squeezes, @dipped_version) == (old @dips, old @squeezes, old @dipped_version)
  claim identical(@cloth.waterline, (old self).cloth.waterline)

  // It's offered just when it would turn something, and one press is enough.
  claim if old @can_skip_wait() {
    @cloth.dyes != (old self).cloth.dyes
  } else {
    identical(self, old self)
  }

  claim if old @phase is :tying | :soaking { identical(self, old self) }
  claim not @can_skip_wait()

  // It finishes a cloth that hadn't finished turning, and that's what gets the cloth shelved.
  claim if old @can_skip_wait() { @has_finished_turning() and not old @has_finished_turning() }

  if not @can_skip_wait() { return }
  if @phase == :opening {
    while not @cloth.is_open() { @cloth.untie() }
    @enter(:hanging)
  }

  @cloth.wait_in(:air, List.filled(patch_count, gale))
  @green = green_in(@cloth)
  @dye_version += 1
}

// The share of the patches that have enough wet dye in them to show.
pub fn Studio.percent_reached(self) -> Int {
  @cloth.dyes.count(dye => dye.green >= faintest_stain) * 100 / patch_count
}

// Whether the cloth was last lifted with no wet dye in it, so that it has nothing to turn.
pub fn Studio.took_no_dye(self) -> Bool { @green_when_lifted == 0 }

// The share of the last dip's dye that has turned blue. It's 100 only once all of it has.
pub fn Studio.percent_turned(self) -> Int {
  require not @took_no_dye()

  (@green_when_lifted - @green) * 100 / @green_when_lifted
}

// Whether enough of the last dip has turned blue for another to darken the cloth.
pub fn Studio.is_nine_tenths_turned(self) -> Bool {
  claim if 0 <= @green <= @green_when_lifted {
    if @took_no_dye() { result } else { result == (@percent_turned() >= 90) }
  }

  @green * 10 <= @green_when_lifted
}

// Whether the air has turned all of the cloth, or all that it can reach of one that's dripping.
pub fn Studio.has_finished_turning(self) -> Bool {
  claim if @phase == :lifted {
    result == every patch, contact in @cloth.bundle.contacts {
      not contact.is_exposed() or @cloth.dyes[patch].green == 0
    }
  }

  @is_idle() or (@phase == :lifted and not @cloth.has_exposed_green())
}

// Whether there's no green left and no step under way, so that time would change nothing.
pub fn Studio.is_idle(self) -> Bool { (@is_in_hand() or @phase == :hanging) and @green == 0 }
