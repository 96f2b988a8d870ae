// A correction slip, laid out as a file: plain text, or a page to print if it gives a picture.
import markup
import unicode
import unicode/wrapping
import ./picture { Picture }

const line_width = 72
const style: Html = embed "slip_style.html"

// A quotation is words for the book, and a note speaks to its reader.
pub type Block = note(Text) | quotation(Text) | figure(picture: Picture, caption: Text)

// It's only laid out as it's saved, since files with pictures are too large to hold all at once.
pub data Slip { heading: List<Text>, blocks: List<Block> }

pub table Format | ending: Str {
  text           | ".txt"
  html           | ".html"
}

pub fn Slip.format(self) -> Format {
  if @blocks.any(block => block is :figure(_, _)) { :html } else { :text }
}

fn wrapped(text: Str, indent: Str = "") -> Text {
  width = F64(line_width - indent.size)
  lines = wrapping.at_spaces(text, width, word => F64(unicode.display_width(word)))
  lines.map(line => "{indent}{line}").join("\n")
}

fn Block.as_text(self) -> Text {
  match self {
    :note(words) => wrapped(words)
    :quotation(words) => wrapped(words, "    ")
    :figure(_, _) => panic("a slip that gives a picture isn't plain text")
  }
}

fn Block.as_html(self) -> Html {
  match self {
    :note(words) => "<p>{words}</p>\n"
    :quotation(words) => "<blockquote>{words}</blockquote>\n"
    :figure(shown, caption) => shown.figure(caption)
  }
}

fn Slip.as_html(self) -> Html {
  var lines = List<Html>()
  for line in @heading { lines.push("<div>{line}</div>\n") }

  """
    <!doctype html>
    <meta charset="utf-8">
    <title>Corrections</title>
    {style}{picture.style}<header>
    {lines}</header>
    {@blocks.map(block => block.as_html())}
    """
}

pub fn Slip.contents(self) -> Text {
  match @format() {
    :text => "{@heading.join("\n")}\n\n{@blocks.map(block => block.as_text()).join("\n\n")}\n"
    :html => @as_html().into_text()
  }
}
