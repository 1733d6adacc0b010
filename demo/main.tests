test "nobody settles the ocean, and the countries meet" {
  var rng = random.new(1)
  terrain = landscape(edit rng)
  atlas = settle(terrain, edit rng)
  expect atlas.history.size > 4000 and atlas.borders().size > 10 and not atlas.pockets().is_empty()
  expect atlas.history.all(arrival => terrain[arrival.cell] != :ocean)
}

test "the picture has a panel for each moment" {
  svg = picture(1).xml()
  expect svg.starts_with("<svg xmlns=") and svg.count("<text") == 3
}
