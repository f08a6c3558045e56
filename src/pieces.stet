// A mesh's connected pieces, each of which is ordered and measured on its own.
import ./graph { Graph }

// In a list of all the pieces' points, this one's are those in start..end. `lowest` is the first of
// their positions in the mesh.
pub data Piece { lowest: u32, start: u32, end: u32 }

// Measures an order of a piece. One serves for every piece, since making it takes time for each
// point of the mesh.
pub type Ruler { ranks: List<u32> }

pub fn Ruler.new(graph: Graph) -> Ruler { Ruler { ranks: List.filled(graph.size(), u32(0)) } }

// Returns the bandwidth that a piece has if its points are numbered in this order, or else the
// first gap that's wider than `limit`.
pub fn Ruler.bandwidth(edit self, graph: Graph, order: [u32], limit: Int = Int.max_value()) -> Int {
  for rank, point in order { @ranks[point] = u32(rank) }
  graph.widest_gap(order, limit, point => @ranks[point])
}
