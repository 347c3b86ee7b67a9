// The cloths that have been dyed in this browser.
import page
import storage
import ./rules/kept { Kept }

live records = storage.records<Kept>("cloths", on.outside_change: mend_crossed_saves())

// The copies that this tab has refreshed, as it left them, and the ids of those that it removed.
var refreshed = Map<Text, Kept>()
var removed = Set<Text>()

pub data Entry { key id: Text, kept: Kept }

// This changes whenever the copy's dye does, since each save has a time of its own. Comparing it is
// far quicker than comparing the dye.
pub fn Entry.version(self) -> Int { @kept.kept_at.ms() }

pub live count = @records.all.size

pub live newest_first =
  @records.all.map((id, kept) => Entry { id, kept }).sorted_by(entry => -entry.kept.kept_at.ms())

// Returns the id of the new copy. It writes over none, so if two tabs dye the same cloth, the
// shelf ends up with both. The browser stores the new copy and drops the old one in a single step.
pub fn put(kept: Kept, in_place_of: Str?) -> Text {
  id = page.uuid()
  @records.set(id, kept)
  if in_place_of is some(older) { remove(older) }
  id
}

// For a cloth that has only turned since its copy was made. Another tab may have turned that copy
// further, and if it has gone, it stays gone.
pub fn refresh(id: Str, kept: Kept) {
  @records.change(id, shelved => shelved = shelved.with_blue_of(kept))
  if @records.all.get(id) is some(shelved) { @refreshed[id] = shelved }
}

pub fn remove(id: Str) {
  @records.remove(id)
  @removed.add(id)
}

// A tab that saves before it has heard of this one's save writes over it. No id is used twice, so
// that's the only way for a copy to lose blue or to come back.
fn mend_crossed_saves() {
  for id in @removed {
    if @records.all.has(id) { @records.remove(id) }
  }

  for id, ours in copy @refreshed {
    shelved = @records.all.get(id) else continue
    if shelved != ours and shelved.with_blue_of(ours).dyes != shelved.dyes {
      // The mended copy may differ from both saves, so it needs a new version, or an open shelf
      // would go on showing an older picture.
      refresh(id, Kept { ..ours, kept_at: Clock.now() })
    }
  }
}
