// Many short lists of indexes, stored end to end, as in a sparse matrix's compressed rows.

import parallel
import ./radix

pub const max_items = 0xffff_ffff

// Row r is items[starts[r]..starts[r + 1]].
pub type Rows { pub readonly starts: List<u32>, pub readonly items: List<u32> }
  claim @starts.size >= 1 and @items.size <= max_items
  claim @starts[0] == 0 and @starts[@starts.size - 1] == @items.size
  claim every start in @starts { start <= @items.size }
  claim every i in 1..@starts.size { @starts[i - 1] <= @starts[i] }

// The rows as plain lists.
pub spec fn Rows.lists(self) -> [[u32]] {
  opaque

  claim result.size == @starts.size - 1
  claim every index, row in result { row == @items[@starts[index]..@starts[index + 1]] }

  range_list(0, @starts.size - 1).map(index => @items[@starts[index]..@starts[index + 1]])
}

pub fn Rows.new() -> Rows { Rows { starts: [0], items: [] } }

pub fn Rows.count(self) -> Size { @starts.size - 1 }

pub inline fn Rows.row(self, index: Int) -> [u32] {
  claim result == @lists()[index]

  @items[@starts[index]..@starts[index + 1]]
}

// How many rows begin before this item.
pub fn Rows.rows_before(self, item: Int) -> Int {
  @starts[..@count()].partition_point(start => start < item)
}

pub inline fn Rows.prefetch(self, index: Int) {
  @items.prefetch(@starts[index])
  @items.prefetch(Int(@starts[index + 1]) - 1)
}

pub fn Rows.add(edit self, row: [u32]) {
  require @items.size + row.size <= max_items
  claim @items == old @items + row

  @items.extend(row)
  @starts.push(u32(@items.size))
}

pub fn Rows.reserve(edit self, rows: Int, items: Int) {
  @starts.reserve(rows)
  @items.reserve(items)
}

// Adds a row with the items that `fill` pushes, unless it returns none.
pub inline fn Rows.add_with(edit self, fill: fn(edit List<u32>) -> Int?) -> Int? {
  start = @items.size
  answer = fill(edit @items)
  if answer is none or @items.size > max_items {
    @items.truncate(start)
    return none
  }

  @starts.push(u32(@items.size))
  answer
}

pub fn Rows.append(edit self, more: Rows) {
  require @items.size + more.items.size <= max_items

  offset = u32(@items.size)
  first = @starts.size
  @items.extend(more.items)
  @starts.extend(more.starts[1..])
  for edit start in @starts[first..] { start += offset }
}

pub fn Rows.are_below(self, limit: Int) -> Bool {
  claim result == every item in @items { item < limit }

  tops = parallel.filled_by(
    @items.size.ceil_div(65_536),
    part => highest(@items[part * 65_536..min(part * 65_536 + 65_536, @items.size)]),
  )
  prove every i in 0..@items.size { @items[i] <= tops[i / 65_536] }
  tops.all(item => item < limit)
}

simd fn highest(items: [u32]) -> u32 {
  claim every item in items { item <= result }
  claim items.is_empty() or items.has(result)

  var most = u32(0)
  for at, item in items {
    invariant if at == 0 { most == 0 } else { items.has(most) }

    most = max(most, item)
  }

  most
}

// Whether `after` has the entry in `labels` of each item of `before`.
pub spec fn maps_to(before: [u32], labels: [u32], after: [u32]) -> Bool {
  after.size == before.size
    and every i, item in before { item < labels.size and after[i] == labels[item] }
}

pub spec fn is_relabeled(before: Rows, labels: [u32], after: Rows) -> Bool {
  after.starts == before.starts and maps_to(before.items, labels, after.items)
}

pub proof fn relabeling_goes_by_rows(before: Rows, labels: [u32], after: Rows) {
  claim is_relabeled(before, labels, after)
    == (after.count() == before.count()
      and every index, row in before.lists() { maps_to(row, labels, after.lists()[index]) })

  if after.count() == before.count()
      and every index, row in before.lists() { maps_to(row, labels, after.lists()[index]) } {
    prove every index in 0..before.starts.size {
      after.starts[index] == before.starts[index]
        and maps_to(
          before.items[..before.starts[index]],
          labels,
          after.items[..after.starts[index]],
        )
    }
  }
}

// Replaces each item with its entry in `labels`.
pub fn Rows.relabel(edit self, labels: [u32]) {
  claim is_relabeled(old self, labels, self)

  @items.parallel_chunks(1 << 16, (_, edit part) => {
    for edit item in part { item = labels[item] }
  })
}

const rows_per_part = 1 << 13

// Gives up the rows' memory. A later table of the same size can use it, which is quicker than
// getting more from the system.
pub fn Rows.into_spare(take self) -> List<u32> { take @items }

// Returns the chosen rows in that order.
pub fn Rows.gathered(self, chosen: [u32], take items: List<u32> = []) -> Rows {
  claim result.count() == chosen.size
  claim every at, index in chosen { index < @count() and result.lists()[at] == @lists()[index] }

  starts = @starts_for(chosen)
  if items.size != starts[chosen.size] { items = List.filled(starts[chosen.size], 0) }
  bounds = List.filled_by(
    chosen.size.ceil_div(rows_per_part) + 1,
    part => Int(starts[min(part * rows_per_part, chosen.size)]),
  )
  parallel.parts(edit items, bounds, (part, edit own) => {
    invariant every at in 0..min(part * rows_per_part, chosen.size) {
      items[starts[at]..starts[at + 1]] == @lists()[chosen[at]]
    }

    first = part * rows_per_part
    end = min(first + rows_per_part, chosen.size)
    @copy_rows(chosen[first..end], starts[first..=end], edit own)
  })

  Rows { starts, items }
}

// Returns where each chosen row would start, and then where the last would end.
fn Rows.starts_for(self, chosen: [u32]) -> List<u32> {
  claim @have_room(chosen, result) and result[0] == 0 and result.sorted((a, b) => a < b)

  var starts = List.filled(chosen.size + 1, u32(0))
  @measure(chosen, edit starts[..chosen.size])
  radix.counts_to_starts(edit starts)
  starts
}

fn Rows.measure(self, chosen: [u32], edit sizes: [u32]) {
  require sizes.size == chosen.size
  claim every at, index in chosen { index < @count() and sizes[at] == @lists()[index].size }

  sizes.parallel_chunks(rows_per_part, (first, edit part) => {
    for at, edit size in part { size = u32(@row(chosen[first + at]).size) }
  })
}

// Whether each chosen row just fits between its start and the next.
spec fn Rows.have_room(self, chosen: [u32], starts: [u32]) -> Bool {
  starts.size == chosen.size + 1 and every at, index in chosen {
    index < @count() and starts[at + 1] - starts[at] == @lists()[index].size
  }
}

// Copies each row to its start, where `out` begins at the first of those.
//
// Nearly every read here misses the cache, so many are kept under way at once.
simd fn Rows.copy_rows(self, chosen: [u32], starts: [u32], edit out: [u32]) {
  proved require @have_room(chosen, starts) and starts.sorted((a, b) => a < b)
  claim every at, index in chosen {
    starts[at + 1] - starts[0] <= out.size
      and out[starts[at] - starts[0]..starts[at + 1] - starts[0]] == @lists()[index]
  }

  var size = 0
  for at, index in chosen {
    invariant size == starts[at] - starts[0] and size <= out.size

    if chosen.get(at + 48) is some(later) { @starts.prefetch(later) }
    if chosen.get(at + 24) is some(sooner) { @prefetch(sooner) }
    size += @copy_row(index, edit out[size..])
  }
}

// A short row is copied in one step, along with whatever follows it.
const short_row = 12

// Copies a row to the front of `out`, and returns its size.
pub inline fn Rows.copy_row(self, index: Int, edit out: [u32]) -> Int {
  claim result == @lists()[index].size and result <= out.size and out[..result] == @lists()[index]

  row = @row(index)
  start = Int(@starts[index])
  if row.size <= short_row and start + short_row <= @items.size and short_row <= out.size {
    out[..short_row].copy_from(@items[start..start + short_row])
  } else {
    out[..row.size].copy_from(row)
  }

  row.size
}

const rows_per_group = 16

// Returns a row for each item in 0..width, which lists the rows here that have it.
//
// The items are cut into at most 32 blocks. Each is done on one core, which looks only at the
// groups of rows that touch it. That's quick if the rows are roughly in order of their items.
pub fn Rows.transposed(self, width: Size, take items: List<u32> = []) -> Rows {
  shift = max(u64(width).bit_width() - 5, 10)
  touched = parallel.filled_by(@count().ceil_div(rows_per_group), group => {
    first = group * rows_per_group
    blocks_of(@items[@starts[first]..@starts[min(first + rows_per_group, @count())]], shift)
  })

  var starts = List.filled(width + 1, u32(0))
  starts[..width].parallel_chunks(1 << shift, (low, edit sizes) => {
    @visit_groups(touched, low >> shift, (first, end) => {
      for item in @items[@starts[first]..@starts[end]] {
        if edit sizes.get(item - low) is some(size) { size += 1 }
      }
    })
  })

  radix.counts_to_starts(edit starts)
  if items.size != starts[width] { items = List.filled(starts[width], 0) }
  bounds =
    List.filled_by(width.ceil_div(1 << shift) + 1, block => Int(starts[min(block << shift, width)]))
  parallel.parts(edit items, bounds, (block, edit own) => {
    low = block << shift
    var cursors = starts[low..min(low + (1 << shift), width)].map(start => start - starts[low])
    @visit_groups(touched, block, (first, end) => {
      for index in first..end {
        for item in @row(index) {
          edit cursor = cursors.get(item - low) else continue
          own[cursor] = u32(index)
          cursor += 1
        }
      }
    })
  })

  Rows { starts, items }
}

simd fn blocks_of(items: [u32], shift: Int) -> u32 {
  require 0 <= shift < 32

  var blocks = u32(0)
  for item in items { blocks |= u32(1) <<% Int((item >> shift) & 31) }
  blocks
}

inline fn Rows.visit_groups(self, touched: [u32], block: Int, visit: fn(Int, Int)) {
  for group, blocks in touched {
    first = group * rows_per_group
    if ((blocks >> block) & 1) == 1 { visit(first, min(first + rows_per_group, @count())) }
  }
}
