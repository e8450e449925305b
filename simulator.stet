// A chip in memory, whose power can be cut in the middle of a write or an erase. It panics if its
// driver breaks a rule of real flash, such as by writing a page twice.

pub module

import random
import ./flash { Area, Fault, Flash, Geometry, erased_byte }

// What an interrupted operation leaves of its own page or block.
pub type Remains = untouched | half_done | garbled | done

// If `ruins_partners` is set, an interrupted write garbles the earlier pages that share its cells.
pub data Damage { remains: Remains = :garbled, ruins_partners: Bool = true }

type Cut { operations_left: Size, damage: Damage }

// One area of the chip. `next_positions` has the only page of each block that can be written now.
type Cells { bytes: List<u8>, next_positions: List<Size>, writes: Size = 0, erases: Size = 0 }

pub type Chip {
  pub readonly geometry: Geometry,
  pub readonly has_power: Bool,
  areas: List<Cells>,
  cut: Cut?,
  noise: random.Rng,
}

// Makes a chip with every block erased.
pub fn Chip.new(geometry: Geometry) -> Chip {
  areas = Area.all.map(area => Cells {
    bytes: List.filled(geometry.pages(area) * geometry.page_size, erased_byte),
    next_positions: List.filled(geometry.blocks(area), 0),
  })

  Chip { geometry, has_power: true, areas, cut: none, noise: random.new(0) }
}

// Lets `after` more writes or erases finish, and interrupts the next. Every operation then fails
// until `restart`.
pub fn Chip.cut_power(edit self, after: Size = 0, damage: Damage = Damage {}) {
  @cut = Cut { operations_left: after, damage }
}

// Restores the power, and calls off a cut that hasn't happened yet.
pub fn Chip.restart(edit self) {
  @has_power = true
  @cut = none
}

// These count the operations that were started, including any that were interrupted.
pub fn Chip.writes(self, area: Area) -> Size { @areas[Int(area)].writes }
pub fn Chip.erases(self, area: Area) -> Size { @areas[Int(area)].erases }

// Returns a page's bytes, even if the power is off.
pub fn Chip.peek(self, area: Area, page: Size) -> [u8] {
  size = @geometry.page_size
  @areas[Int(area)].bytes[page * size..(page + 1) * size]
}

// Sets a page's bytes without writing it, as when a weak page starts to read differently.
pub fn Chip.poke(edit self, area: Area, page: Size, bytes: [u8]) {
  require bytes.size == @geometry.page_size

  size = @geometry.page_size
  @areas[Int(area)].bytes[page * size..(page + 1) * size].copy_from(bytes)
}

// Changes a page's bytes from a random one on, so that its start may still look right.
pub fn Chip.garble(edit self, area: Area, page: Size) {
  size = @geometry.page_size
  first = page * size + @noise.below(size)
  for edit byte in @areas[Int(area)].bytes[first..(page + 1) * size] { byte = byte +% 1 }
}

pub Chip is Flash {
  fn read(self, area: Area, page: Size, edit into: [u8]) {
    if not @has_power { fail Fault.power_lost }
    into.copy_from(@peek(area, page))
  }

  fn write(edit self, area: Area, page: Size, bytes: [u8]) {
    if bytes.size != @geometry.page_size { panic("a write has to be exactly one page") }
    interruption = @start_operation()
    @areas[Int(area)].writes += 1
    damage = interruption else return @program(area, page, bytes)

    match damage.remains {
      :untouched => {}
      :half_done => @program(area, page, bytes[..bytes.size / 2])
      :garbled => {
        @program(area, page, bytes)
        @garble(area, page)
      }
      :done => @program(area, page, bytes)
    }

    if damage.ruins_partners and area is :log { @ruin_partners(page) }
    fail Fault.power_lost
  }

  fn erase(edit self, area: Area, block: Size) {
    interruption = @start_operation()
    @areas[Int(area)].erases += 1
    pages = @geometry.pages_per_block(area)
    damage = interruption else return @wipe(area, block, pages)

    match damage.remains {
      :untouched => {}
      :half_done => @wipe(area, block, pages / 2)
      :garbled => {
        @wipe(area, block, 0)
        for position in 0..pages { @garble(area, block * pages + position) }
      }
      :done => @wipe(area, block, pages)
    }

    fail Fault.power_lost
  }
}

// Returns the damage to do, if this is the operation that the cut interrupts.
fn Chip.start_operation(edit self) -> Damage? {
  if not @has_power { fail Fault.power_lost }
  edit cut = try @cut
  if cut.operations_left > 0 {
    cut.operations_left -= 1
    return none
  }

  @has_power = false
  cut.damage
}

fn Chip.program(edit self, area: Area, page: Size, bytes: [u8]) {
  pages = @geometry.pages_per_block(area)
  start = page * @geometry.page_size
  edit cells = @areas[Int(area)]
  if cells.next_positions[page / pages] != page % pages {
    panic("a page was written out of order, or without an erase")
  }

  cells.next_positions[page / pages] += 1
  cells.bytes[start..start + @geometry.page_size][..bytes.size].copy_from(bytes)
}

// Erases a block's first `pages`. Unless that's all of them, none of the block can be written.
fn Chip.wipe(edit self, area: Area, block: Size, pages: Size) {
  all_pages = @geometry.pages_per_block(area)
  start = block * all_pages * @geometry.page_size
  edit cells = @areas[Int(area)]
  cells.bytes[start..start + pages * @geometry.page_size].fill(erased_byte)
  cells.next_positions[block] = if pages == all_pages { 0 } else { all_pages }
}

// This reads the table for itself, so that a mistake in the log's reading of it shows up in tests.
fn Chip.ruin_partners(edit self, page: Size) {
  position = page % @geometry.pages_per_log_block
  for pair in @geometry.pairs.filter(pair => pair.upper == position) {
    @garble(:log, page - position + pair.lower)
  }
}
