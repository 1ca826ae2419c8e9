// The march to the counter. Each row drops into the register, a line of buckets below the grid,
// which then hands its packets to the counter one at a time. Each packet becomes a pixel.
import ./charge { Packet, total }
import ./grid { cell_count, columns }

// The first packet in `register` is next to the counter. `picture` has a packet for each cell that
// has been counted so far.
pub type Readout {
  pub readonly register: List<Packet> = [],
  pub readonly picture: List<Packet> = [],
}
  claim @register.size <= columns
  claim @cells_taken() % columns == 0 and @cells_taken() <= cell_count

pub fn Readout.new() -> Readout { Readout {} }

// How many cells' charge has left the grid.
pub fn Readout.cells_taken(self) -> Int { @picture.size + @register.size }

pub fn Readout.is_finished(self) -> Bool { @picture.size == cell_count }

pub fn Readout.take_row(edit self, take row: List<Packet>) {
  proved require row.size == columns and @register.is_empty() and not @is_finished()
  claim @register == row and @picture == old @picture

  @register = row
}

// Moves the next packet into the picture, and returns how many units it has.
pub fn Readout.count_next(edit self) -> Int {
  proved require not @register.is_empty()
  claim @picture == old @picture + [(old @register)[0]] and @register == (old @register)[1..]
  claim result == (old @register)[0].size
  claim total(@register) + result == total(old @register)

  packet = @register.remove(0)
  count = packet.size
  @picture.push(packet)
  count
}
