// Where regions meet.
part of atlas

// The links between two regions, where `a < b`. Each crossing leads from a cell of a's to one of
// b's.
pub data Border { a: Size, b: Size, crossings: List<Crossing> }

// Returns a border for each pair of regions that a link joins, even one that's a barrier to both.
// They're in order of `a` and then `b`.
pub fn Atlas.borders(self) -> List<Border> {
  owners = @owners()
  var shared = Map<(Size, Size), List<Crossing>>()
  for cell, owner in owners {
    a = owner else continue
    for exit in 0..@network.exit_count(cell) {
      crossing = @network.crossing(cell, exit)
      if owners[crossing.to] is some(b) and a < b {
        shared.get_or_insert((a, b), []).push(crossing)
      }
    }
  }

  var borders = shared.map(((a, b), crossings) => Border { a, b, crossings })
  borders.sort_by(border => (border.a, border.b))
  borders
}
