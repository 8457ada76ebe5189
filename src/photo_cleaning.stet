// A phone saves where a photo was taken inside it, which would give a room's address away. This
// copies only the parts that are needed to draw the picture, so a part that it doesn't know is
// dropped.

// A file may give its dimensions more than once, and `pixels` goes by the largest.
pub data Picture { bytes: List<u8>, pixels: i128 }

// Returns none unless the file is a whole JPEG or PNG that gives its dimensions.
pub fn cleaned(file: [u8]) -> Picture? {
  // So the limit on an upload is a limit on what's saved.
  claim if result is some(kept) { kept.bytes.size <= file.size }

  if file.starts_with(jpeg_start) { return cleaned_jpeg(file) }
  if file.starts_with(png_start) { return cleaned_png(file) }
  none
}

// A side of 0 isn't a size. In a JPEG, it means that the height comes after the pixels.
fn area(width: u32, height: u32) -> i128? {
  if width == 0 or height == 0 { none } else { i128(width) * height }
}

// ## PNG
// Each chunk is a length, a kind, that many bytes and a checksum.

const png_start: [u8] = [0x89, 'P', 'N', 'G', '\r', '\n', 0x1A, '\n']
const drawn_chunks: [Str] = ["IHDR", "PLTE", "IDAT", "IEND", "tRNS", "gAMA", "cHRM", "sRGB", "iCCP"]

fn cleaned_png(file: [u8]) -> Picture? {
  claim if result is some(picture) { picture.bytes.size <= file.size }

  var kept = concat([png_start]), at: Int = png_start.size, pixels: i128? = none
  loop {
    invariant kept.size <= at

    end = at + 12 + Int(try file.be32(at))
    if end > file.size { return none }
    kind = file[at + 4..at + 8]
    if kind == "IHDR".bytes {
      body = file[at + 8..end - 4]
      pixels = max(pixels else 0, try area(try body.be32(0), try body.be32(4)))
    }

    if drawn_chunks.any(name => name.bytes == kind) { kept.extend(file[at..end]) }
    if kind == "IEND".bytes { return Picture { bytes: kept, pixels: try pixels } }
    at = end
  }
}

// ## JPEG
// Each segment is 0xFF, a marker, a length that counts itself, and a body.

const jpeg_start: [u8] = [0xFF, 0xD8]
const jpeg_end: [u8] = [0xFF, 0xD9]
const scan_marker = 0xDA
const exif_marker = 0xE1

// Some phones add a second picture or a video after the end, and that's dropped too.
fn cleaned_jpeg(file: [u8]) -> Picture? {
  claim if result is some(picture) { picture.bytes.size <= file.size }

  var kept = concat([jpeg_start]), at: Int = jpeg_start.size, pixels: i128? = none
  while not file[at..].starts_with(jpeg_end) {
    invariant kept.size <= at

    [0xFF, marker, ..] = file[at..] else return none
    if marker == 0xFF {
      at += 1  // A marker can have padding before it.
      continue
    }

    var end = at + 2 + Int(try file.be16(at + 2))
    if end < at + 4 or end > file.size { return none }
    body = file[at + 4..end]
    if marker == scan_marker { end = try end_of_scan(file, end) }
    if gives_dimensions(marker) {
      pixels = max(pixels else 0, try area(try body.be16(3), try body.be16(1)))
    }

    if is_drawn(marker, body) { kept.extend(file[at..end]) }
    if marker == exif_marker and orientation_in(body) is some(orientation) {
      replacement = orientation_segment(orientation)
      if replacement.size <= end - at { kept.extend(replacement) }
    }

    at = end
  }

  kept.extend(jpeg_end)
  Picture { bytes: kept, pixels: try pixels }
}

// These begin a frame, or a hierarchy of them. The markers in the gaps don't.
fn gives_dimensions(marker: u8) -> Bool {
  marker is 0xC0..=0xC3 | 0xC5..=0xC7 | 0xC9..=0xCB | 0xCD..=0xCF | 0xDE
}

fn is_drawn(marker: u8, body: [u8]) -> Bool {
  match marker {
    0xC0..=0xCF | 0xDA..=0xDF => true
    0xE2 => body.starts_with("ICC_PROFILE")
    0xEE => body.starts_with("Adobe")
    else => false
  }
}

// The pixels follow a scan's segment, with no length, until a marker that isn't an escape or a
// restart.
fn end_of_scan(file: [u8], from: Int) -> Int? {
  for at in from..file.size - 1 {
    if file[at] == 0xFF and file[at + 1] is not (0x00 | 0xD0..=0xD7 | 0xFF) { return at }
  }

  none
}

// ## Orientation
// It's the one thing that's kept from the Exif segment, since a photo would lie on its side without
// it.

const exif_start: [u8] = ['E', 'x', 'i', 'f', 0, 0]
const orientation_tag = 0x0112

fn orientation_in(body: [u8]) -> u8? {
  exif = try body.strip_prefix(exif_start)
  is_big_endian = exif.starts_with("MM")
  directory = Int(try if is_big_endian { exif.be32(4) } else { exif.le32(4) })
  for index in 0..Int(try read_16(exif, directory, is_big_endian)) {
    entry = directory + 2 + 12 * index
    tag = try read_16(exif, entry, is_big_endian)
    if tag == orientation_tag { return u8.of(try read_16(exif, entry + 8, is_big_endian)) }
  }

  none
}

fn read_16(bytes: [u8], at: Int, is_big_endian: Bool) -> u16? {
  if is_big_endian { bytes.be16(at) } else { bytes.le16(at) }
}

fn orientation_segment(orientation: u8) -> List<u8> {
  var bytes: List<u8> = [0xFF, exif_marker, 0, 34]
  bytes.extend(exif_start)
  bytes.extend(['M', 'M', 0, 42, 0, 0, 0, 8, 0, 1])  // A directory of one entry follows.
  bytes.put_be16(orientation_tag)
  bytes.extend([0, 3, 0, 0, 0, 1, 0, orientation, 0, 0])  // Its value is one 16-bit number.
  bytes.put_be32(0)                                       // There's no next directory.
  bytes
}
