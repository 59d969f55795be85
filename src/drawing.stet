// The parts that every page is made of. Lengths are in quarters of a millimeter.
import markup { Html }
import unicode/wrapping

// 188 by 250 mm fits both A4 and Letter paper.
pub const page_width = 752
pub const page_height = 1000
pub const margin = 24
pub const inner_width = page_width - 2 * margin

// Every page leaves this much room at the bottom for its footer.
pub const footer_height = 40

// What a page is called, and where it came from.
pub data Heading { title: Text, sheet: Int, seed: Int }

// Estimates the width of a line, generously, since the font is the reader's.
pub fn text_width(text: Str, size: Int) -> Int {
  var percent = 0
  for character in text.chars {
    percent += match character {
      ' ' | '\u{a0}' | ',' | '.' | 'i' | 'l' | 't' => 35
      'm' | 'w' | 'A'..='Z' => 85
      'a'..='z' | '0'..='9' | '+' | '−' | '×' | '÷' | '=' => 62
      else => 100
    }
  }

  (percent * size).ceil_div(100)
}

// Returns the largest font size, up to `largest`, at which the text is no wider than `width`.
pub fn size_to_fit(text: Str, width: Int, largest: Int) -> Int {
  var size = largest
  while size > 1 and text_width(text, size) > width { size -= 1 }
  size
}

pub fn plain(text: Str, x: Int, y: Int, size: Int) -> Html {
  "<text x='{x}' y='{y}' font-size='{size}'>{text}</text>\n"
}

pub fn bold(text: Str, x: Int, y: Int, size: Int) -> Html {
  "<text x='{x}' y='{y}' font-size='{size}' font-weight='bold'>{text}</text>\n"
}

pub fn centered(text: Str, x: Int, y: Int, size: Int) -> Html {
  "<text x='{x}' y='{y}' font-size='{size}' text-anchor='middle'>{text}</text>\n"
}

pub fn stroke(x1: Int, y1: Int, x2: Int, y2: Int) -> Html {
  "<line x1='{x1}' y1='{y1}' x2='{x2}' y2='{y2}' stroke='black'/>\n"
}

// Text that flows down a page. `bottom` is the baseline of its last line.
pub type Flow { pub parts: List<Html> = [], pub bottom: Int }

pub fn Flow.add_heading(edit self, text: Str) {
  @bottom += 36
  @parts.push(bold(text, margin, @bottom, 16))
}

pub fn Flow.add_paragraph(edit self, text: Str, size: Int) {
  for row in wrapping.at_spaces(text, F64(inner_width), word => F64(text_width(word, size))) {
    @bottom += size * 3 / 2

    // A space that doesn't break has done its job by now, and a search of the page would miss it.
    @parts.push(plain(row.replace("\u{a0}", " "), margin, @bottom, size))
  }
}

// Returns an SVG file, with the title above the body and a footer below it.
pub fn page(title: Str, name: Str, seed: Int, height: Int, body: [Html]) -> Text {
  header = bold(title, margin, 48, size_to_fit(title, inner_width, 28))
  footer = plain("{name} · seed {seed}", margin, height - 12, 11)
  file: Html = """
    <svg xmlns='http://www.w3.org/2000/svg' width='{page_width / 4}mm' height='{height.ceil_div(4)}mm'
    viewBox='0 0 {page_width} {height}' font-family='Helvetica, Arial, Liberation Sans, sans-serif'>
    <title>{title}: {name}</title>
    <rect width='100%' height='100%' fill='white'/>
    {header}{body}{footer}</svg>
    """

  file.xml()
}
