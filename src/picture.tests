import ./camera { frame, jpeg_of, segment }

test "a picture's format and size come from its contents" (width: u16, height: u16) {
  (format, bytes) = each(
    (Format.png, camera.png("mule", width, height)),
    (Format.jpeg, camera.jpeg("mule", width, height)),
  )
  if width == 0 or height == 0 {
    expect parse(bytes) fails BadPicture.no_size
  } else {
    picture = parse(bytes)
    expect picture.format == format and picture.longer_side == max(width, height)
    expect picture.bytes.value == bytes
  }
}

test "other files are refused" {
  text = each("", "This isn't a picture.", "GIF89a", "RIFF....WEBP", "PNG\r\n")
  expect parse(copy text.bytes) fails BadPicture.unknown_format
}

test "a thumbnail, a table or padding isn't taken for a JPEG's size" {
  before = each(
    segment(0xe1, camera.jpeg("thumbnail", 160, 120)),
    frame(160, 120, marker: each(0xc4, 0xc8, 0xcc)),
    List.filled(3, u8(0xff)),
  )
  is_progressive = each(true, false)
  bytes = jpeg_of([before, frame(600, 4000, if is_progressive { 0xc2 } else { 0xc0 })])
  expect parse(bytes).longer_side == 4000
}

test "a header that's missing or damaged gives no size" {
  bytes = each(
    jpeg_of([segment(0xda, ""), frame(600, 400)]),
    jpeg_of([[0xff, 0xe0, 0, 0], frame(600, 400)]),
    jpeg_of([segment(0xc0, [8]), frame(600, 400)]),
    camera.png("mule").replace("IHDR", "IDAT"),
  )
  expect parse(bytes) fails BadPicture.no_size
}

test "a file that's cut off before its size is refused" {
  expect parse(copy camera.png("mule")[..each(8..24)]) fails BadPicture.no_size
  expect parse(copy camera.jpeg("mule")[..each(3..19)]) fails BadPicture.no_size
}

test "a picture with a wrong byte gets a size or a refusal" (byte: u8) {
  var bytes = each(camera.png("mule"), camera.jpeg("mule"))
  bytes[each(0..24)] = byte
  picture = parse(bytes) catch BadPicture(_) { return }
  expect picture.longer_side > 0
}
