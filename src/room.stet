// A breakdown repeats the form's rows for each group and each option, so it could fill the memory
// long before it can be measured. This sets aside the least that each part will take in the reply,
// before that part is counted. It never overestimates, so a reply that fits isn't refused.
import error
import json
import ./catalog { Catalog }
import ./results { Results }
import ./tallies { Tally }

pub const max_reply_size = 16 << 20

pub type Room {
  left: Int,                      // bytes
  section_sizes: Map<Text, Int>,  // What each section's questions take when all their counts are 0.
}

// Fails unless there's room for the whole, and for this many groups.
pub fn Room.new(size: Int, whole: Results, catalog: Catalog, group_count: Int) -> Room {
  var room = Room { left: size, section_sizes: Map() }
  room.reserve(json.encode(whole).size)

  blank = Results.of(catalog, Tally.empty())
  room.reserve(group_count * json.encode(blank).size)
  for section in blank.sections {
    room.section_sizes[section.id] = json.encode(section.questions).size
  }

  room
}

// Fails unless there's room for one more entry in this section's `per_option`.
pub fn Room.reserve_option(edit self, section: Str, label: Str) {
  @reserve(@section_sizes[section] + json.quote(label).size)
}

fn Room.reserve(edit self, size: Int) {
  if size > @left { fail too_large() }
  @left -= size
}

pub fn too_large() -> error.Error {
  error.bad_request("this breakdown would be over 16 MiB", code: "too_large")
}
