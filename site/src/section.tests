// Three columns and two rows, in which b is bone and a capital letter is flagged.
fn section(picture: Str) -> Section {
  tiles = picture.bytes.map(symbol => Tile {
    brightness: 128,
    label: if symbol is 'b' | 'B' { :bone_1 } else { :rock },
    is_flagged: symbol is 'A'..='Z',
  })

  Section { columns: 3, rows: 2, tiles }
}

expect section("rbbrrb").outline(:bone_1) == "M1 0v1M1 1h1M2 1v1"
expect section("rbbrrb").outline(:bone_2) == ""
expect section("rBBRrB").flagged_area() == "M1 0h2v1h-2zM0 1h1v1h-1zM2 1h1v1h-1z"
