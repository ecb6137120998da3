// Pictures of a heap, in ASCII.
import ./holes { Span }

const width = 48

pub const overview_key = "# all used, + half or more, - less than half, . all free"

// Draws a region of any size on one line, by how much of each stretch is in use. The free
// pieces have to be in address order.
pub fn overview(free: [Span], region: Size) -> Text {
  require region > 0

  columns = min(width, region)
  var text = ""
  for column in 0..columns {
    start = region * column / columns
    end = region * (column + 1) / columns
    first = free.partition_point(piece => piece.end() <= start)
    pieces = free[first..free.partition_point(piece => piece.start < end)]
    free_bytes = pieces.sum(piece => min(piece.end(), end) - max(piece.start, start))
    text.add(shade(free_bytes, end - start))
  }

  text
}

fn shade(free_bytes: Int, all_bytes: Int) -> Str {
  if free_bytes == 0 { return "#" }
  if free_bytes == all_bytes { return "." }
  if 2 * free_bytes <= all_bytes { "+" } else { "-" }
}

pub data NamedSpan { name: Str, span: Span }

// Gives a column to each address at which a block starts or ends. It's to scale, except that
// nothing is narrower than a pair of brackets, so that no block or hole can vanish.
pub type Scale { region: Size, columns: Map<Size, Size> }

pub fn Scale.new(blocks: [Span], region: Size) -> Scale {
  require region > 0

  var addresses: List<Size> = [0, region]
  for block in blocks { addresses.extend([block.start, block.end()]) }
  addresses.sort()
  addresses.dedup()

  var columns = Map<Size, Size>(), first_unused = 0
  for address in addresses {
    column = max(address * width / region, first_unused)
    columns[address] = column
    first_unused = column + 2
  }

  Scale { region, columns }
}

// Writes as many of the addresses as there's room for.
pub fn Scale.ruler(self) -> Text {
  var text = ""
  for address, column in @columns {
    if text.is_empty() or text.size < column { text = "{text.pad_end(column)}{address}" }
  }

  text
}

// Draws each block with its name, and each piece of free space with its size, where those fit.
pub fn Scale.row(self, blocks: [NamedSpan]) -> Text {
  var text = "", address = 0
  for block in blocks.sorted_by(block => block.span.start) {
    text.add(@free_space(address, block.span.start))
    text.add(bracketed(block.name, @columns_between(block.span.start, block.span.end())))
    address = block.span.end()
  }

  text + @free_space(address, @region)
}

// Draws a block that fits nowhere among these. It's wider than each free piece in their row, even
// if that's out of scale.
pub fn Scale.unplaced(self, name: Str, size: Size, blocks: [NamedSpan]) -> Text {
  bracketed(name, max(size * width / @region, @widest_free_piece(blocks) + 1))
}

fn Scale.widest_free_piece(self, blocks: [NamedSpan]) -> Size {
  var widest = 0, address = 0
  for block in blocks.sorted_by(block => block.span.start) {
    widest = max(widest, @columns_between(address, block.span.start))
    address = block.span.end()
  }

  max(widest, @columns_between(address, @region))
}

fn Scale.free_space(self, start: Size, end: Size) -> Text {
  centered("{end - start}", @columns_between(start, end), ".")
}

fn Scale.columns_between(self, start: Size, end: Size) -> Size { @column(end) - @column(start) }

fn Scale.column(self, address: Size) -> Size {
  @columns.get(address) else panic("a row's blocks are among those that the scale was made from")
}

fn bracketed(name: Str, columns: Size) -> Text { "[{centered(name, columns - 2, "=")}]" }

fn centered(label: Str, columns: Size, fill: Str) -> Text {
  spare = columns - label.size - 2
  if spare < 0 { return fill.repeat(columns) }
  "{fill.repeat(spare / 2)} {label} {fill.repeat(spare - spare / 2)}"
}
