// An icon as an ICO file, which has a directory of its sizes and then a PNG of each.
import ./bitmap { Bitmap }
import ./icon { Icon }
import ./png_file

const heading_bytes = 6
const entry_bytes = 16

pub fn encode(icon: Icon) -> List<u8> {
  sides = icon.sides()
  var directory = List<u8>(), images = List<u8>()
  directory.put_le16(0)
  directory.put_le16(1)  // It's an icon, and not a cursor.
  directory.put_le16(u16(sides.size))
  for side in sides {
    image = png_file.encode(Bitmap.of(icon.version(side), icon.palette, 1))

    // There's no palette, and one plane of 32 bits.
    directory.extend([u8(side), u8(side), 0, 0])
    directory.put_le16(1)
    directory.put_le16(32)
    directory.put_le32(u32(image.size))
    directory.put_le32(u32(heading_bytes + entry_bytes * sides.size + images.size))
    images.extend(image)
  }

  directory + images
}
