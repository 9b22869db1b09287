// Roughly how many bytes each kind of work takes, with the longest names. These decide only how
// much kept travel gives way, so one that's too high costs time, and never an answer.
import ./region { Cuts, Region }
import ./travel { Travel }

// Two numbers of 4 bytes.
const per_walk = 8

// Freezing the travel copies each walk. Half of the copy fits in the memory that the server holds
// back from growth.
const per_walk_being_found = per_walk + per_walk / 2

// A cut takes 16 bytes, and an Lru holds each key twice.
const per_filed_cut = 2 * 16

// A name of 100 bytes is in both the list and the index of villages. The rest is for the village's
// record, its entry in that index and the start of its list of walks.
const per_village = 400

// Four fields of 8 bytes.
const per_path = 32

// `done` may name each village, in its own lists, in its JSON and in the connection's buffer. That
// was measured at 700 bytes. A capacity doubles it, with the rosters and the lists of each post.
const per_planned_village = 1000
const per_planned_village_with_capacity = 2 * per_planned_village

// A JSON object becomes a record, whose names are each allocated, in a list that's copied as it
// grows. A million entries of `closed`, of 22 bytes each, were measured at 195 bytes each.
const per_json_object = 200

// There's the full buffer, the one that it was copied from as it grew, and the line's own copy.
pub fn to_read_line(most_bytes: Size) -> Size { 3 * most_bytes }

// A buffer may have twice the space that it's using, and the next one is twice as large again.
pub fn to_grow_buffer(bytes_used: Size) -> Size { 2 * 2 * bytes_used }

// There's the line, the request, a region that's made from it, and that region's frozen copy.
pub fn to_parse_text(line: [u8]) -> Size { 4 * line.size }

// A line with many short names takes far more than its text suggests.
pub fn to_parse(line: [u8]) -> Size {
  max(to_parse_text(line), per_json_object * line.count(byte => byte == '{'))
}

// Each village may be in reach of every other. With cuts, the region is copied and then frozen.
pub fn to_find_travel(region: Region, cuts: Cuts, quota: Int) -> Size {
  most_walks = min(region.villages.size * region.villages.size, quota)
  per_walk_being_found * most_walks + if cuts.is_empty() { 0 } else { 2 * to_keep_region(region) }
}

// This counts the region too, since the travel keeps it alive after it's dropped.
pub fn to_keep_travel(travel: Travel) -> Size {
  per_walk * travel.walks.sum(walks => walks.size) + to_keep_region(travel.region.value)
}

fn to_keep_region(region: Region) -> Size {
  per_village * region.villages.size + per_path * region.paths.size
}

pub fn to_file_cuts(count: Size) -> Size { per_filed_cut * count }

pub fn to_plan(region: Region, has_capacity: Bool) -> Size {
  region.villages.size
    * if has_capacity { per_planned_village_with_capacity } else { per_planned_village }
}
