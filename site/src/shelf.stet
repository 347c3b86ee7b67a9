// The cloths that have been dyed in this browser.
import storage
import ./rules/kept { Kept }

live records = storage.records<Kept>("cloths")

pub data Entry { key id: Text, kept: Kept }

pub live count = @records.all.size

pub live newest_first =
  @records.all.map((id, kept) => Entry { id, kept }).sorted_by(entry => -entry.kept.kept_at.ms())

pub fn put(id: Str, kept: Kept) { @records.set(id, kept) }
pub fn remove(id: Str) { @records.remove(id) }
