// The march to the counter. Each row drops into the register, a line of buckets below the grid,
// which then hands its packets to the counter one at a time. Each packet becomes a pixel.
import ./charge { Packet, is_explained, total }
import ./defects { Toll }
import ./grid { Cell, cell_count, columns }

// The first packet in `register` is next to the counter. `picture` has a packet for each cell that
// has been counted so far. `tolls` has what defects have done to each pixel's packet, oldest first.
pub type Readout {
  pub readonly register: List<Packet> = [],
  pub readonly picture: List<Packet> = [],
  pub readonly tolls: List<List<Toll>> = List.filled(cell_count, List<Toll>()),
} where tolls.size == cell_count
  claim @register.size <= columns
  claim @cells_taken() % columns == 0 and @cells_taken() <= cell_count
  // A unit that's out of place can say why.
  claim every pixel, packet in @picture { is_explained(packet, pixel) }
  claim every place, packet in @register { is_explained(packet, @picture.size + place) }

pub fn Readout.new() -> Readout { Readout {} }

pub spec fn Readout.is_blank(self) -> Bool {
  @register.is_empty() and @picture.is_empty() and every tolls in @tolls { tolls.is_empty() }
}

// Whether every pixel that `before` had counted is here, with the same charge and tolls.
pub spec fn Readout.builds_on(self, before: Readout) -> Bool {
  before.picture.size <= @picture.size and every pixel, packet in before.picture {
    @picture[pixel] == packet and @tolls[pixel] == before.tolls[pixel]
  }
}

// How many cells' charge has left the grid.
pub fn Readout.cells_taken(self) -> Int { @picture.size + @register.size }

pub fn Readout.is_finished(self) -> Bool { @picture.size == cell_count }

// The defects that a pixel names and rings. It has none until it has been counted.
pub fn Readout.blame(self, pixel: Cell) -> [Toll] {
  claim if @picture.get(pixel) is none { result.is_empty() } else { result == @tolls[pixel] }

  if pixel < @picture.size { @tolls[pixel] } else { [] }
}

// Puts the toll that was just taken in each cell down to the pixel that its packet will become. The
// rows that have come in at the top since the readout began will be in no pixel.
pub fn Readout.record(edit self, latest: [Toll?]) {
  proved require latest.size == cell_count
  claim @register == old @register and @picture == old @picture
  claim every pixel: Cell {
    if Cell.of(pixel - @cells_taken()) is some(cell) and latest[cell] is some(toll) {
      @tolls[pixel] == (old @tolls)[pixel] + [toll]
    } else {
      @tolls[pixel] == (old @tolls)[pixel]
    }
  }

  taken = @cells_taken()
  for pixel in taken..cell_count {
    if latest[pixel - taken] is some(toll) { @tolls[pixel].push(toll) }
  }
}

pub fn Readout.take_row(edit self, take row: List<Packet>) {
  proved require row.size == columns and @register.is_empty() and not @is_finished()
  proved require every place, packet in row { is_explained(packet, @picture.size + place) }
  claim @register == row and @picture == old @picture

  @register = row
}

// Moves the next packet into the picture, and returns how many units it has.
pub fn Readout.count_next(edit self) -> Int {
  proved require not @register.is_empty()
  claim @picture == old @picture + [(old @register)[0]] and @register == (old @register)[1..]
  claim result == (old @register)[0].size
  claim total(@register) + result == total(old @register)

  packet = @register.remove(0)
  count = packet.size
  @picture.push(packet)
  count
}
