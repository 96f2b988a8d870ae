// Picture files for tests. Each has a true header, and then `subject` in place of its pixels.

pub fn png(subject: Str, width: u32 = 1200, height: u32 = 800) -> List<u8> {
  var bytes: List<u8> = [0x89, 0x50, 0x4e, 0x47, 0x0d, 0x0a, 0x1a, 0x0a]
  bytes.put_be32(13)
  bytes.extend("IHDR")
  bytes.put_be32(width)
  bytes.put_be32(height)
  bytes.extend([8, 2, 0, 0, 0])
  bytes.extend(subject)
  bytes
}

pub fn segment(marker: u8, contents: [u8]) -> List<u8> {
  var bytes: List<u8> = [0xff, marker]
  bytes.put_be16(u16(contents.size + 2))
  bytes.extend(contents)
  bytes
}

pub fn frame(width: u16, height: u16, marker: u8 = 0xc0) -> List<u8> {
  var header: List<u8> = [8]
  header.put_be16(height)
  header.put_be16(width)
  header.extend([1, 1, 0x11, 0])
  segment(marker, header)
}

pub fn jpeg_of(segments: [List<u8>]) -> List<u8> {
  var bytes: List<u8> = [0xff, 0xd8]
  for part in segments { bytes.extend(part) }
  bytes
}

pub fn jpeg(subject: Str, width: u16 = 1200, height: u16 = 800) -> List<u8> {
  jpeg_of([segment(0xe0, "JFIF"), frame(width, height), segment(0xda, subject)])
}
