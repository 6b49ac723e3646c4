import ./fixtures { flat_heights }

const two_by_two = "ncols 2\nnrows 2\ncellsize 1\n"

fn complaint(text: Str) -> Text {
  _ = parse(text) catch e { return e.message }
  "none"
}

test "the file's first row is the northern one" {
  terrain = parse(
    "NCOLS 3\r\nNROWS 2\r\nxllcorner -5.25\r\nyllcorner 7\r\ncellsize  0.5\r\nNODATA_value -9999\r\n"
      + "1 2 3\r\n4\t5 6.5\r\n"
  )
  expect terrain.grid == Grid { columns: 3, rows: 2, cell_mm: 500 }
  expect terrain.heights == [4.0, 5.0, 6.5, 1.0, 2.0, 3.0]
  expect terrain.header == "NCOLS 3\nNROWS 2\nxllcorner -5.25\nyllcorner 7\ncellsize 0.5\n"
}

test "a damaged map is refused" {
  expect complaint("") == "the header has no ncols"
  expect complaint("ncols 0\nnrows 1\n") == "ncols must be a whole number above 0"
  expect complaint("ncols 1\nnrows 1.5\n") == "nrows must be a whole number above 0"
  expect complaint("ncols 1\nnrows 1\ncellsize 0\n1") == "cellsize must be from 0.01 to 100 metres"
  expect complaint(two_by_two + "1 2 3") == "expected 2 rows of 2 heights, but found 3 in all"
  expect complaint(two_by_two + "1 2\n3 nan") == "line 5: expected a number, but found nan"
  expect complaint("ncols 1e14\nnrows 1e14\ncellsize 1\n1").starts_with("expected")
}

test "a gap is never read as a height" {
  expect complaint(two_by_two + "nodata_value -1\n1 2 3 -1")
    == "line 5: -1 is a gap, and every cell needs a height"
  expect complaint(two_by_two + "1 2 3 -9999")
    == "line 4: -9999 is a gap, and every cell needs a height"
}

test "a map that would mark its gaps by nan is read if it has none" {
  expect parse(two_by_two + "NODATA_value  nan\n1 2 3 4").heights.size == 4
}

test "every position on a map can be written in a layout" {
  expect complaint(flat_heights(10_000, 1, cell_mm: 100_000)) == "none"
  expect complaint(flat_heights(10_001, 1, cell_mm: 100_000))
    == "the map is over 1000000 metres across"
}

type Edge = Int where 0 <= it <= 60

test "a rectangle has the cells whose centres are in it" (
  west: Edge,
  south: Edge,
  east: Edge,
  north: Edge,
) {
  cell_mm = each(10, 15)
  var expected = List<Int>()
  for cell in 0..42 {
    x = (F64(cell % 7) + 0.5) * F64(cell_mm)
    y = (F64(cell / 7) + 0.5) * F64(cell_mm)
    if F64(west) <= x < F64(east) and F64(south) <= y < F64(north) { expected.push(cell) }
  }

  expect Grid { columns: 7, rows: 6, cell_mm }.cells_in(Rect { west, south, east, north })
    == expected
}
