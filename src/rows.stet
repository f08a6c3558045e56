// Many short lists of indexes, stored end to end, as in a sparse matrix's compressed rows.

pub const max_items = 0xffff_ffff

// Row r is items[starts[r]..starts[r + 1]].
pub type Rows { pub readonly starts: List<u32>, pub readonly items: List<u32> }
  claim @starts.size >= 1 and @items.size <= max_items
  claim every start in @starts { start <= @items.size }
  claim every i in 1..@starts.size { @starts[i - 1] <= @starts[i] }

pub fn Rows.new() -> Rows { Rows { starts: [0], items: [] } }

pub fn Rows.count(self) -> Size { @starts.size - 1 }

pub inline fn Rows.row(self, index: Int) -> [u32] { @items[@starts[index]..@starts[index + 1]] }

// How many rows begin before this item.
pub fn Rows.rows_before(self, item: Int) -> Int {
  @starts[..@count()].partition_point(start => start < item)
}

// Visits the chosen rows in order, and fetches those that are coming up into the cache.
pub inline fn Rows.visit_rows(self, chosen: [u32], visit: fn([u32])) {
  for at, index in chosen {
    if chosen.get(at + 16) is some(later) { @starts.prefetch(later) }
    if chosen.get(at + 8) is some(sooner) { @items.prefetch(@starts[sooner]) }
    visit(@row(index))
  }
}

pub fn Rows.add(edit self, row: [u32]) {
  require @items.size + row.size <= max_items
  claim @items == old @items + row

  @items.extend(row)
  @starts.push(u32(@items.size))
}

pub fn Rows.reserve(edit self, rows: Int, items: Int) {
  @starts.reserve(rows)
  @items.reserve(items)
}

// Adds a row with the items that `fill` pushes, unless it returns none.
pub inline fn Rows.add_with(edit self, fill: fn(edit List<u32>) -> Int?) -> Int? {
  start = @items.size
  answer = fill(edit @items)
  if answer is none or @items.size > max_items {
    @items.truncate(start)
    return none
  }

  @starts.push(u32(@items.size))
  answer
}

pub fn Rows.append(edit self, more: Rows) {
  require @items.size + more.items.size <= max_items

  offset = u32(@items.size)
  first = @starts.size
  @items.extend(more.items)
  @starts.extend(more.starts[1..])
  for edit start in @starts[first..] { start += offset }
}

// Replaces each item with its entry in `labels`.
pub fn Rows.relabel(edit self, labels: [u32]) {
  claim @starts == old @starts and @items.size == (old @items).size
  tested claim every i, item in old @items { @items[i] == labels[item] }

  @items.parallel_chunks(1 << 16, (_, edit part) => {
    for edit item in part { item = labels[item] }
  })
}

// Returns a row for each item in 0..width, which lists the rows here that have it.
pub fn Rows.transposed(self, width: Size) -> Rows {
  // This holds each new row's size, and then the place for its next item.
  var cursors = List.filled(width, u32(0))
  for item in @items { cursors[item] += 1 }
  var starts: List<u32> = [0], total = u32(0)
  starts.reserve_exact(width)
  for edit cursor in cursors {
    total += replace(edit cursor, total)
    starts.push(total)
  }

  var items = List.filled(total, u32(0))
  for index in 0..@count() {
    for at in @starts[index]..@starts[index + 1] {
      if @items.get(Int(at) + 32) is some(later) { cursors.prefetch(later) }
      if @items.get(Int(at) + 16) is some(sooner) { items.prefetch(cursors[sooner]) }
      item = @items[at]
      items[cursors[item]] = u32(index)
      cursors[item] += 1
    }
  }

  Rows { starts, items }
}
