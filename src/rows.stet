// Many short lists of indexes, stored end to end, as in a sparse matrix's compressed rows.

pub const max_items = 0xffff_ffff

// Row r is items[starts[r]..starts[r + 1]].
pub type Rows { pub readonly starts: List<u32>, pub readonly items: List<u32> }
  claim @starts.size >= 1 and @items.size <= max_items
  claim every start in @starts { start <= @items.size }
  claim every i in 1..@starts.size { @starts[i - 1] <= @starts[i] }

pub fn Rows.new() -> Rows { Rows { starts: [0], items: [] } }

pub fn Rows.count(self) -> Size { @starts.size - 1 }

pub inline fn Rows.row(self, index: Int) -> [u32] { @items[@starts[index]..@starts[index + 1]] }

pub fn Rows.add(edit self, row: [u32]) {
  require @items.size + row.size <= max_items
  claim @items == old @items + row

  @items.extend(row)
  @starts.push(u32(@items.size))
}

// Replaces each item with its entry in `labels`.
pub fn Rows.relabel(edit self, labels: [u32]) {
  proved require every item in @items { item < labels.size }
  claim @starts == old @starts and @items.size == (old @items).size
  claim every i, item in old @items { @items[i] == labels[item] }

  for edit item in @items { item = labels[item] }
}
