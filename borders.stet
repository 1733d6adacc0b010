// Where regions meet.
part of atlas

// The links between two regions, where `a < b`. Each crossing leads from a cell of a's to one of
// b's.
pub data Border { a: Size, b: Size, crossings: List<Crossing> }

// Other packages can't print a record that holds a list, unless it has a line like this.
Border is Shown {
  fn text(self) -> Text { "Border \{ a: {@a}, b: {@b}, crossings: {@crossings} }" }
}

// Returns a border for each pair of regions that a link joins, even one that's a barrier to both.
// They're in order of `a` and then `b`.
pub fn Atlas.borders(self) -> List<Border> {
  spec steps = @network.crossings_below(@network.cell_count)

  // No border is made up, and each has just the crossings between its two regions.
  claim every border in result {
    border.a < border.b
      and not border.crossings.is_empty()
      and border.crossings == @between(border.a, border.b, steps)
  }

  // None is missed.
  claim every step in steps {
    if @holder(step.from) is some(a) and @holder(step.to) is some(b) and a < b {
      any border in result {
        border.a == a and border.b == b and border.crossings.has(step)
      }
    }
  }

  // None is reported twice.
  claim every j, later in result {
    every i in 0..j { (result[i].a, result[i].b) < (later.a, later.b) }
  }

  owners = @owners()
  var shared = Map<(Size, Size), List<Crossing>>()
  for cell, owner in owners {
    invariant @has_grouped(shared, @network.crossings_below(cell))

    a = owner else continue
    for exit in 0..@network.exit_count(cell) {
      invariant @has_grouped(
        shared,
        @network.crossings_below(cell) + @network.first_crossings(cell, exit),
      )

      crossing = @network.crossing(cell, exit)
      if owners[crossing.to] is some(b) and a < b {
        shared.get_or_insert((a, b), []).push(crossing)
      }
    }
  }

  var borders = shared.map(((a, b), crossings) => Border { a, b, crossings })
  spec unsorted = borders
  prove every pair, _ in shared {
    any border in unsorted { (border.a, border.b) == pair }
  }

  borders.sort_by(border => (border.a, border.b))
  prove every border in unsorted { borders.has(border) }
  prove every step in steps {
    if @holder(step.from) is some(a) and @holder(step.to) is some(b) and a < b {
      @between(a, b, steps).has(step) and shared.has((a, b))
    }
  }

  borders
}

// Those of `steps` that lead from a cell of a's to one of b's.
spec fn Atlas.between(self, a: Int, b: Int, steps: [Crossing]) -> [Crossing] {
  steps.filter(step => @holder(step.from) == a and @holder(step.to) == b)
}

// Whether `shared` has those of `steps` that cross a border, each under its pair of regions.
spec fn Atlas.has_grouped(
  self,
  shared: Map<(Size, Size), List<Crossing>>,
  steps: [Crossing],
) -> Bool {
  every pair: (Size, Size) {
    if shared.get(pair) is some(crossings) {
      pair.0 < pair.1 and not crossings.is_empty() and crossings == @between(pair.0, pair.1, steps)
    } else {
      pair.0 >= pair.1 or @between(pair.0, pair.1, steps).is_empty()
    }
  }
}
