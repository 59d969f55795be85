// Reads a page back, as someone who looks at it would.

// A piece of text, and where it starts.
pub data Writing { text: Text, x: Int, y: Int }

pub fn attribute(tag: Str, name: Str) -> Int {
  (_, some(rest)) = tag.cut_text(" {name}='") else panic("no {name} in {tag}")
  rest.cut('\'').0.parse_digits(10) else panic("{name} isn't a number in {tag}")
}

// Returns the four numbers of the first viewBox.
pub fn view_box(svg: Str) -> List<Int> {
  (_, some(rest)) = svg.cut_text("viewBox='") else panic("there's no viewBox")
  rest.cut('\'').0.words().map(word => word.to_int() else panic("{word} isn't a number"))
}

pub fn writings(svg: Str) -> List<Writing> {
  svg.split('\n').filter(line => line.starts_with("<text ")).map(line => {
    (tag, some(rest)) = line.cut('>') else panic("an open tag: {line}")
    text = rest.cut('<').0.replace("&#39;", "'")
    Writing { text, x: attribute(tag, "x"), y: attribute(tag, "y") }
  })
}

pub fn texts(svg: Str) -> List<Text> { writings(svg).map(writing => writing.text) }

// Returns the part of a page that draws the grid, in which a cell is 100 wide.
pub fn grid_of(svg: Str) -> Str {
  (_, some(rest)) = svg.cut_text("<svg x=") else panic("the page has no grid")
  rest.cut_text("</svg>").0
}
