// A link holds a whole sheet after its "#", which a browser doesn't send to any server.
import codec
import gzip
import json
import ./sheet { Sheet }

pub const prefix = "sheet="

// This is more than a full sheet needs, and stops a small link from unpacking into a huge one.
const max_unpacked_bytes = 2_000_000

pub fn pack(shared: Sheet) -> Text { codec.base64_url(gzip.compress(json.encode(shared))) }

pub fn unpack(packed: Str) -> Sheet? {
  zipped = try codec.from_base64(packed)
  bytes = gzip.decompress(zipped, max_output: max_unpacked_bytes) catch _ { return none }
  sheet.read(try bytes.utf8())
}
