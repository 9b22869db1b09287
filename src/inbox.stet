// Reads what a caller sends, a line at a time.
import server/listener { Connection }
import ./travel_cache

pub const max_line_size = 64 << 20  // enough for the largest region, with the longest names

// The listener always has room for a line of this size.
const short_line_size = 64 << 10

// Running out of memory here would cut the caller off, so room is made as the line grows.
pub fn read_line(edit connection: Connection) -> List<u8> {
  var most = short_line_size, room = travel_cache.make_room(0)
  loop {
    return connection.read_line(most) catch :too_long {
      if most == max_line_size { fail listener.EndReason.too_long }
      most *= 2

      // The buffer is copied as it grows, and the line is copied out of it.
      room = travel_cache.make_room(3 * most)
      continue
    }
  }
}
