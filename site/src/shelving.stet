// When the cloth that's out goes on the shelf: as it's lifted, once it has finished turning, and
// before it's changed for another.
import ./rules/cloth { Cloth }
import ./rules/dye { Dye }
import ./rules/kept { Kept }
import ./shelf
import ./workshop

// The id that the cloth's copy was given. That copy may have been thrown away since.
var copy_id: Text? = none

// The shelf is owed nothing that happened to the dye up to this version of it.
var settled_version = 0

// The cloth now has all the dye that this dip will give it, and can turn blue on another day.
task shelve_when_lifted {
  run while workshop.phase == :lifted

  shelve()
}

// This covers "Skip the wait" too, which claims that it always makes the condition turn true.
task shelve_when_turned {
  run while workshop.studio.has_finished_turning()

  shelve()
}

// Only going into the vat earns a cloth a new copy, so one that's thrown away doesn't come back.
fn shelve() {
  if workshop.studio.dye_version == @settled_version { return }
  kept = Kept.of(workshop.studio.cloth.dyes, workshop.studio.dips, Clock.now())
  if workshop.studio.was_dipped_since(@settled_version) {
    @copy_id = shelf.put(kept, @copy_id)
  } else if @copy_id is some(id) {
    shelf.refresh(id, kept)
  }

  settle()
}

fn settle() { @settled_version = workshop.studio.dye_version }

pub action new_cloth() {
  skip if running

  if await workshop.may_untie() { change_cloth(none, Cloth(), 0) }
}

// The shelf's copy of the cloth that's already out may be behind, so that one just stays out.
// Returns false if the person would rather keep their tying.
pub fn take_out(id: Text, dyes: List<Dye>, dips: Int) -> Bool {
  if @copy_id == id {
    workshop.take_down()
  } else {
    if not await workshop.may_untie() { return false }
    change_cloth(id, Cloth.dyed(dyes), dips)
  }

  true
}

fn change_cloth(take id: Text?, take cloth: Cloth, dips: Int) {
  shelve()
  workshop.start_on(cloth, dips)
  @copy_id = id
  settle()
}

// If it's the cloth that's out, any dip that the shelf hasn't had yet is thrown away too.
pub fn throw_away(id: Str) {
  shelf.remove(id)
  if @copy_id == id { settle() }
}
