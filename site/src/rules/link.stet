// A town as the text that a link carries. That's base64 and then a checksum, of these bytes: the
// columns, the rows, the fuel and the name's size, the front's symbols, the back's, and the name.
import codec
import crc
import ./design { Design, Name }
import ./layout { Layout, Print, Refusal }
import ./town { Tile }

pub type BadLink = damaged | long_name | refused(Refusal)

const header_size = 4
const checksum_size = 8

pub fn write_link(design: Design) -> Text {
  // A link gives back exactly the town that was shared.
  claim read_link(result) == design

  sealed(bytes_of(design))
}

fn bytes_of(design: Design) -> List<u8> {
  claim design_in(result) == design

  layout = design.layout
  header = [u8(layout.columns), u8(layout.rows), u8(layout.fuel), u8(design.name.size)]
  concat([header, layout.symbols(:front), layout.symbols(:back), design.name])
}

fn checksum(text: [u8]) -> Text {
  claim result.size == checksum_size

  var bytes = List<u8>()
  bytes.put_be32(crc.crc32(0, text))
  codec.hex(bytes)
}

fn sealed(bytes: [u8]) -> Text {
  claim unsealed(result.bytes) == bytes

  text = codec.base64_url(bytes)
  text + checksum(text)
}

fn unsealed(link: [u8]) -> List<u8>? {
  if link.size < checksum_size { return none }
  text = link[..link.size - checksum_size]
  if link[text.size..] != checksum(text).bytes { return none }
  codec.from_base64_exact(text, codec.base64_url_safe)
}

pub fn read_link(link: Str) -> Design fails BadLink {
  design_in(unsealed(link.bytes) else fail BadLink.damaged)
}

fn design_in(bytes: [u8]) -> Design fails BadLink {
  if bytes.size < header_size { fail :damaged }
  (columns, rows, fuel, name_size) = (Int(bytes[0]), Int(bytes[1]), Int(bytes[2]), Int(bytes[3]))
  area = columns * rows
  if bytes.size != header_size + 2 * area + name_size { fail :damaged }

  front = bytes[header_size..header_size + area]
  back = bytes[header_size + area..header_size + 2 * area]
  squares = squares_in(front, back) else fail :damaged
  name = bytes[header_size + 2 * area..].utf8() else fail :damaged
  Design {
    name: Name.of(name) else fail :long_name,
    layout: Layout(columns, rows, fuel, squares) catch refusal { fail :refused(refusal) },
  }
}

fn tile_for(symbol: u8) -> Tile? {
  claim every tile: Tile { (result == tile) == (tile.symbol == symbol) }

  Tile.all.first_where(tile => tile.symbol == symbol)
}

// The symbols of the two sides stand for these squares.
spec fn spell(front: [u8], back: [u8], squares: [Print?]) -> Bool {
  squares.size == front.size and squares.size == back.size and every i in 0..squares.size {
    match squares[i] {
      some(print) => front[i] == print.front.symbol and back[i] == print.back.symbol
      none => front[i] == ' ' and back[i] == ' '
    }
  }
}

fn squares_in(front: [u8], back: [u8]) -> List<Print?>? {
  require front.size == back.size
  claim if result is some(squares) { squares.size == front.size }
  claim every squares: List<Print?> {
    if spell(front, back, squares) { result == squares }
  }

  var squares = List<Print?>()
  for i, symbol in front {
    invariant squares.size == i and spell(front[..i], back[..i], squares)

    if symbol == ' ' and back[i] == ' ' {
      squares.push(none)
    } else {
      squares.push(Print { front: try tile_for(symbol), back: try tile_for(back[i]) })
    }
  }

  squares
}
