const place = "GPS 45.5231 N, 122.6765 W"

fn segment(marker: u8, body: [u8]) -> List<u8> {
  var bytes: List<u8> = [0xFF, marker]
  bytes.put_be16(u16(body.size + 2))
  bytes + body
}

// The pixels here have an escaped 0xFF and a restart marker among them.
fn scan() -> List<u8> { segment(0xDA, "scan") + [1, 0xFF, 0x00, 2, 0xFF, 0xD3, 3] }

fn frame(width: u16 = 640, height: u16 = 480, marker: u8 = 0xC0) -> List<u8> {
  var body: List<u8> = [8]
  body.put_be16(height)
  body.put_be16(width)
  segment(marker, body + [1, 1, 0x11, 0])
}

pub fn plain_jpeg(width: u16 = 640, height: u16 = 480) -> List<u8> {
  concat([jpeg_start, frame(width, height), scan(), scan(), jpeg_end])
}

pub fn frameless_jpeg() -> List<u8> { concat([jpeg_start, scan(), jpeg_end]) }

// The same picture, with the place in each part where a phone might put it.
pub fn telltale_jpeg() -> List<u8> {
  concat([
    jpeg_start,
    segment(0xE1, concat([exif_start, place])),
    segment(0xE2, place),
    segment(0xED, place),
    frame(),
    scan(),
    segment(0xFE, place),
    scan(),
    jpeg_end,
    place,
  ])
}

test "a JPEG loses the place, wherever that is, and keeps its picture" {
  expect cleaned(telltale_jpeg())?.bytes == plain_jpeg()
}

test "a photo stays the right way up" {
  header: [u8] = ['I', 'I', 42, 0, 8, 0, 0, 0, 2, 0]
  gps_entry: [u8] = [0x25, 0x88, 4, 0, 1, 0, 0, 0, 34, 0, 0, 0]
  turned_entry: [u8] = [0x12, 0x01, 3, 0, 1, 0, 0, 0, 6, 0, 0, 0]
  exif = segment(0xE1, concat([exif_start, header, gps_entry, turned_entry, place]))
  upright = concat([jpeg_start, orientation_segment(6), frame(), scan(), jpeg_end])
  expect cleaned(concat([jpeg_start, exif, frame(), scan(), jpeg_end]))?.bytes == upright
  expect cleaned(upright)?.bytes == upright
}

// Its directory overlaps its header, so it's shorter than any that a camera writes.
fn cramped_exif() -> List<u8> {
  overlapping: [u8] = ['M', 'M', 0x01, 0x12, 0, 0, 0, 0, 0, 0, 0, 6]
  segment(0xE1, concat([exif_start, overlapping]))
}

test "a file that's full of short Exif segments doesn't grow past the limit on its size" {
  file = concat([jpeg_start, cramped_exif().repeat(100), frame(), scan(), jpeg_end])
  expect cleaned(file) is some(kept) and kept.bytes.size <= file.size
}

fn chunk(kind: Str, body: [u8]) -> List<u8> {
  var bytes = List<u8>()
  bytes.put_be32(u32(body.size))
  concat([bytes, kind, body, "csum"])
}

fn png_header(width: u32 = 640, height: u32 = 480) -> List<u8> {
  var body = List<u8>()
  body.put_be32(width)
  body.put_be32(height)
  chunk("IHDR", body + [1, 0, 0, 0, 0])
}

pub fn plain_png(width: u32 = 640, height: u32 = 480) -> List<u8> {
  concat([png_start, png_header(width, height), chunk("IDAT", "pixels"), chunk("IEND", "")])
}

test "a PNG loses the place, and keeps its picture" {
  (head, pixels, end) = (png_header(), chunk("IDAT", "pixels"), chunk("IEND", ""))
  telltale = concat([png_start, head, chunk(each("eXIf", "iTXt"), place), pixels, end, place])
  expect cleaned(telltale)?.bytes == concat([png_start, head, pixels, end])
}

// Where a picture's own header is, among others that claim 1 by 1.
pub type Decoy = no_decoy | before | after

fn with_decoy(header: [u8], small: [u8], decoy: Decoy) -> List<u8> {
  match decoy {
    :no_decoy => concat([header])
    :before => concat([small, header])
    :after => concat([header, small])
  }
}

pub fn png_of(width: u32, height: u32, decoy: Decoy) -> List<u8> {
  headers = with_decoy(png_header(width, height), png_header(1, 1), decoy)
  concat([png_start, headers, chunk("IDAT", "pixels"), chunk("IEND", "")])
}

// The JPEG standard's thirteen kinds of frame, and the header of a hierarchy of them.
pub const frame_markers: [u8] = [
  0xC0, 0xC1, 0xC2, 0xC3, 0xC5, 0xC6, 0xC7, 0xC9, 0xCA, 0xCB, 0xCD, 0xCE, 0xCF, 0xDE,
]

// Its thumbnail, its tables and a second picture after its end all look like huge frames.
pub fn jpeg_of(width: u16, height: u16, marker: u8, decoy: Decoy) -> List<u8> {
  concat([
    jpeg_start,
    segment(0xE1, concat([exif_start, plain_jpeg(9_000, 9_000)])),
    frame(9_000, 9_000, 0xC4),
    frame(9_000, 9_000, 0xCC),
    with_decoy(frame(width, height, marker) + scan(), frame(1, 1) + scan(), decoy),
    jpeg_end,
    plain_jpeg(9_000, 9_000),
  ])
}

const real_jpeg: [u8] = embed "samples/gradient.jpg"
const real_png: [u8] = embed "samples/gradient.png"

test "a real encoder's picture is kept whole" {
  file = each(real_jpeg, real_png)
  expect cleaned(concat([file, place]))?.bytes == concat([file])
}

test "a header that's missing, or too short for its dimensions, is refused" {
  (pixels, end) = (chunk("IDAT", "pixels"), chunk("IEND", ""))
  expect cleaned(concat([png_start, pixels, end])) is none
  expect cleaned(concat([png_start, chunk("IHDR", "7 bytes"), pixels, end])) is none
  expect cleaned(concat([jpeg_start, segment(0xC0, "four"), scan(), jpeg_end])) is none
}

test "a file that's cut short, or isn't a picture, is refused" {
  whole = plain_jpeg()
  for size in 0..whole.size { expect cleaned(whole[..size]) is none }
  expect cleaned("<svg></svg>") is none
}

test "no damage to a file causes a panic" (at: u8, damage: List<u8>) {
  whole = each(telltale_jpeg(), plain_png())
  cut = Int(at) % whole.size
  _ = cleaned(concat([whole[..cut], damage, whole[cut..]]))
}
