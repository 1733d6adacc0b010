// Where regions meet.
part of atlas

// The links between two regions, where `a < b`. Each crossing leads from a cell of a's to one of
// b's.
pub data Border { a: Size, b: Size, crossings: List<Crossing> }

// Other packages can't print a record that holds a list, unless it has a line like this.
Border is Shown {
  fn text(self) -> Text { "Border \{ a: {@a}, b: {@b}, crossings: {@crossings} }" }
}

// Returns a border for each pair of regions that a link joins, even one that's a barrier to both.
// They're in order of `a` and then `b`.
pub fn Atlas.borders(self) -> List<Border> {
  owners = @owners()
  var shared = Map<(Size, Size), List<Crossing>>()
  for cell, owner in owners {
    a = owner else continue
    for exit in 0..@network.exit_count(cell) {
      crossing = @network.crossing(cell, exit)
      if owners[crossing.to] is some(b) and a < b {
        shared.get_or_insert((a, b), []).push(crossing)
      }
    }
  }

  var borders = shared.map(((a, b), crossings) => Border { a, b, crossings })
  borders.sort_by(border => (border.a, border.b))
  borders
}
