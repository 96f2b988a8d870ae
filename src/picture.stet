// The contents of a JPEG or PNG file. Only its header is understood, and nothing is ever altered.
import codec
import markup
import sha256

pub table Format | signature: [u8]                               | media_type: Str {
  jpeg           | [0xff, 0xd8, 0xff]                            | "image/jpeg"
  png            | [0x89, 'P', 'N', 'G', '\r', '\n', 0x1a, '\n'] | "image/png"
}

// Only a page that has pictures gets this. A long caption shrinks its picture, to share its page.
pub const style: Html = embed "photo_style.html"

// It has no file name, so renaming a file changes no book. Copies of it share their bytes.
pub type Picture {
  pub readonly bytes: Frozen<List<u8>>,
  pub readonly digest: Text,
  pub readonly format: Format,
  pub readonly longer_side: Int,  // in pixels
}
  claim @digest == codec.hex(sha256.sha256(@bytes.value))

pub table BadPicture | message: Str {
  unknown_format     | "isn't a JPEG or PNG picture"
  no_size            | "has no readable size in pixels"
}

fn png_size(bytes: [u8]) -> (Int, Int)? {
  if try bytes.slice(12, 16) != "IHDR".bytes { return none }
  (Int(try bytes.be32(16)), Int(try bytes.be32(20)))
}

// This steps over each segment until the frame's header, since one may hold a thumbnail, which has
// a size of its own.
fn jpeg_size(bytes: [u8]) -> (Int, Int)? {
  var at = 2
  while bytes.get(at) == 0xff {
    match try bytes.get(at + 1) {
      0xff => at += 1                    // padding
      0x01 | 0xd0..=0xd7 => at += 2      // a marker that has no segment
      0x00 | 0xd8..=0xda => return none  // These can't come before the frame's header.
      0xc0..=0xc3 | 0xc5..=0xc7 | 0xc9..=0xcb | 0xcd..=0xcf => {
        header = try bytes.slice(at + 2, at + 2 + try bytes.be16(at + 2))
        return (Int(try header.be16(5)), Int(try header.be16(3)))
      }
      else => at += 2 + Int(try bytes.be16(at + 2))
    }
  }

  none
}

pub fn parse(take bytes: List<u8>) -> Picture {
  claim if succeeds { result.bytes.value == old bytes }

  format = Format.all.first_where(format => bytes.starts_with(format.signature))
    else fail BadPicture.unknown_format
  size = match format {
    :jpeg => jpeg_size(bytes)
    :png => png_size(bytes)
  }

  (width, height) = size else fail BadPicture.no_size
  if width == 0 or height == 0 { fail BadPicture.no_size }

  digest = codec.hex(sha256.sha256(bytes))
  Picture { bytes: Frozen.of(bytes), digest, format, longer_side: max(width, height) }
}

// Lays the picture out, with its file inside. This and `figure` are part of a book's layout, so
// book.stet's warning about changing that applies.
pub fn Picture.image(self) -> Html {
  source = "data:{@format.media_type};base64,{codec.base64(@bytes.value)}"
  "<img alt=\"\" src=\"{source}\">"
}

pub fn Picture.figure(self, caption: Str) -> Html {
  "<figure>{@image()}<figcaption>{caption}</figcaption></figure>\n"
}
