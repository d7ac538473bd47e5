// A picture as a PNG file. A canvas could read one, but it rounds the colors of half-transparent
// pixels, and some browsers add noise to whatever is read from it.
import crc
import cursor { Cursor }
import gzip
import ./bitmap { Bitmap, Length }
import ./png_rows { ColorType, Header, Refusal }

const signature: [u8] = [0x89, 'P', 'N', 'G', '\r', '\n', 0x1a, '\n']

// The signature and the first chunk, which has the picture's size.
pub const header_bytes = 33

data Chunk { name: [u8], body: [u8] }

fn checksum_of(name: [u8], body: [u8]) -> u32 { crc.crc32(crc.crc32(0, name), body) }

fn next_chunk(edit rest: Cursor) -> Chunk fails Refusal {
  size = rest.be32() catch _ { fail Refusal.unreadable }
  (name, body, checksum) = (rest.bytes(4), rest.bytes(size), rest.be32()) catch _ {
    fail Refusal.unreadable
  }

  if checksum != checksum_of(name, body) { fail Refusal.unreadable }
  Chunk { name, body }
}

pub fn read_header(file: [u8]) -> Header fails Refusal {
  var rest = cursor.new(file.strip_prefix(signature) else fail Refusal.unreadable)
  first = next_chunk(edit rest)
  body = first.body
  if first.name != "IHDR".bytes or body.size != 13 { fail Refusal.unreadable }

  // There's only one way to compress, and one way to filter.
  [depth, code, 0, 0, interlace] = body[8..] else fail Refusal.unreadable
  color_type = ColorType.all.first_where(it => it.code == code) else fail Refusal.unreadable
  (width, height) = (body.load_be32(0), body.load_be32(4))
  if not color_type.allows(depth) or interlace > 1 or min(width, height) == 0 {
    fail Refusal.unreadable
  }

  Header {
    width: Length.of(width) else fail Refusal.too_large,
    height: Length.of(height) else fail Refusal.too_large,
    color_type,
    depth,
    is_interlaced: interlace == 1,
  }
}

pub fn decode(file: [u8]) -> Bitmap fails Refusal {
  var header = read_header(file), rest = cursor.new(file[header_bytes..]), packed = List<u8>()
  loop {
    chunk = next_chunk(edit rest)
    match chunk.name.utf8_lossy() {
      "PLTE" => header.colors = chunk.body
      "tRNS" => header.transparency = chunk.body
      "IDAT" => packed.extend(chunk.body)
      "IEND" => break
      // A chunk may only be skipped if its name starts with a small letter.
      else => if chunk.name[0] is not 'a'..='z' { fail Refusal.unreadable }
    }
  }

  rows = gzip.decompress(packed, max_output: header.row_bytes(), format: :zlib) catch _ {
    fail Refusal.unreadable
  }

  png_rows.decode(header, rows)
}

pub fn encode(picture: Bitmap) -> List<u8> {
  var header = List<u8>(), rows = List<u8>(), file = signature.list()
  header.put_be32(u32(picture.width))
  header.put_be32(u32(picture.height))
  header.extend([8, ColorType.rgb_alpha.code, 0, 0, 0])
  for y in 0..picture.height {
    rows.push(0)  // The row has no filter.
    for x in 0..picture.width { rows.put_be32(picture.at(x, y)) }
  }

  put_chunk(edit file, "IHDR", header)
  put_chunk(edit file, "IDAT", gzip.compress(rows, format: :zlib))
  put_chunk(edit file, "IEND", [])
  file
}

fn put_chunk(edit file: List<u8>, name: [u8], body: [u8]) {
  file.put_be32(u32(body.size))
  file.extend(name)
  file.extend(body)
  file.put_be32(checksum_of(name, body))
}
