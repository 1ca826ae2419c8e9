// A slow, plain sensor, written from README.md. It shares no logic with the real one, and keeps its
// cells in lists, as they're seen: index `y` runs from the top, and `x` from the left.
import ./charge { Packet, Unit }
import ./defects { Flaw }
import ./grid { Cell, Heading }
import ./helpers { at }

pub const width = 56
pub const height = 40
const brim = 255

pub fn cell_of(x: Int, y: Int) -> Cell { at(x + 1, y + 1) }

pub data Site { bucket: Packet = [], trap: Packet = [], flaw: Flaw? = none }

// `register` runs from left to right, so its last packet is the next to be counted. `picture` is in
// the order of counting.
pub data Model {
  sites: List<List<Site>> = List.filled(height, List.filled(width, Site {})),
  register: List<Packet> = [],
  picture: List<Packet> = [],
  is_reading: Bool = false,
  is_open: Bool = false,
  has_drains: Bool = false,
  is_exact: Bool = false,
  has_been_lit: Bool = false,
  shifts: Int = 0,
  collected: Int = 0,
  read_out: Int = 0,
  drained: Int = 0,
}

pub fn Model.set_shutter(edit self, is_open: Bool) {
  @is_open = is_open
  @watch_for_spoilers()
}

pub fn Model.mark(edit self, x: Int, y: Int, flaw: Flaw?) {
  @sites[y][x].flaw = flaw
  if flaw != :trap { @drained += @sites[y][x].trap.take().size }
  @watch_for_spoilers()
}

fn Model.watch_for_spoilers(edit self) {
  if not @is_reading or not @is_exact { return }
  @is_exact = not @is_open and @sites.all(row => row.all(site => site.flaw is none))
}

table step_toward(heading: Heading) -> (Int, Int) {
  :up    => (0, -1)
  :down  => (0, 1)
  :left  => (-1, 0)
  :right => (1, 0)
}

// Frees a unit by light or heat.
pub fn Model.free(edit self, x: Int, y: Int, unit: Unit, heading: Heading) {
  @has_been_lit = true
  @drop(x, y, unit, heading)
}

// `headings` is dealt round and round, one to each unit that's collected.
pub fn Model.strike(
  edit self,
  start_x: Int,
  start_y: Int,
  ray: Unit,
  is_taking_dark: Bool,
  headings: [Heading],
) {
  has_heat = @sites.any(sites => sites.any(site => site.flaw == :hot_pixel))
  is_shielded = is_taking_dark or (@is_reading and not (@has_been_lit or @is_open or has_heat))
  new_rows = if @is_reading { @shifts } else { 0 }
  last_y = min(start_y + 3, min(start_y + width - 1 - start_x, height - 1))
  if is_shielded and last_y >= new_rows { return }
  if @is_open or has_heat { @has_been_lit = true }

  for k in 0..4 {
    (x, y) = (start_x + k, start_y + k)
    if x >= width or y >= height { continue }
    for _ in 0..120 {
      var heading = headings[@collected % headings.size]
      if is_shielded and heading == :down {
        room = @sites[y..].find_where(sites => sites[x].bucket.size < brim)
        if room is some(down) and y + down >= new_rows { heading = :up }
      }

      @drop(x, y, Unit { ..ray, home: cell_of(x, y) }, heading)
    }
  }
}

fn Model.drop(edit self, home_x: Int, home_y: Int, take unit: Unit, heading: Heading) {
  @collected += 1
  has_moved = @is_reading and not (@register.is_empty() and @picture.is_empty())
  if has_moved { unit.mishap = :smeared }

  var (x, y) = (home_x, home_y)
  while 0 <= x < width and 0 <= y < height {
    if @sites[y][x].bucket.size < brim {
      @sites[y][x].bucket.push(unit)
      return
    }

    if @has_drains { break }
    unit.mishap = :spilled
    (x, y) = (x + step_toward(heading).0, y + step_toward(heading).1)
  }

  @drained += 1
}

pub fn Model.flush(edit self) {
  for edit row in @sites {
    for edit site in row { @drained += site.bucket.take().size + site.trap.take().size }
  }

  for packet in @register.take() { @drained += packet.size }
  if @is_reading { (@picture, @is_reading, @is_exact) = ([], false, false) }
}

pub fn Model.start(edit self) {
  if @is_reading { return }
  (@picture, @is_reading, @is_exact, @has_been_lit, @shifts) = ([], true, true, false, 0)
  @watch_for_spoilers()
}

pub fn Model.tick(edit self, haste: Int) {
  if not @is_reading { return }
  if @register.pop() is some(packet) {
    @read_out += packet.size
    @picture.push(packet)
    if @picture.size == width * height { @finish() }
    return
  }

  @shifts += 1
  for x in 0..width {
    var from_above = List<Unit>()
    for y in 0..height {
      edit site = @sites[y][x]
      if site.flaw == :crack { @drained += site.bucket.take().size }
      if site.flaw == :trap { site.settle(haste) }
      from_above = replace(edit site.bucket, from_above)
    }

    @register.push(from_above)
  }
}

fn Model.finish(edit self) {
  @is_reading = false
  for edit row in @sites {
    for edit site in row {
      for edit unit in site.bucket { unit.mishap = :stayed }
    }
  }
}

// Units cross over one at a time, and those that cross together keep their order.
fn Site.settle(edit self, haste: Int) {
  wanted = (@bucket.size + @trap.size) * haste / 100
  (in_trap, in_bucket) = (@trap.size, @bucket.size)
  while @trap.size < wanted and @bucket.pop() is some(unit) {
    @trap.insert(in_trap, Unit { ..unit, mishap: :trapped })
  }

  while @trap.size > wanted and @bucket.size < brim and @trap.pop() is some(unit) {
    @bucket.insert(in_bucket, unit)
  }
}
