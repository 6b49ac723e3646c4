import ./fixtures { camp, camp_json, flat_heights, good_layout, site_of }
import ./layout_file

test "north is up, and each character shows the deeper of its two cells" {
  var snow = Snow(40 * 30)
  for (cell, depth) in [
    (29 * 40, 4_000_000),
    (28 * 40 + 1, 250_000),
    (2, 249_999),
    (39, 1_000_000),
  ] {
    snow.carry(none, cell, depth)
  }

  snow.settle()
  expect draw(layout_file.parse(good_layout, camp()), snow) == """
    +----------------------------------------+
    |@.                                      |
    |                                        |
    |                                        |
    |                                        |
    |                                        |
    |                                        |
    |                       ooo              |
    |                       ooo              |
    |                    BBBBBBBB            |
    |                    BBBBBBBB            |
    |                    BBBBBBBB    CC      |
    |                                CC      |
    |                                CC      |
    |                              CCCC      |
    |                              CCCC     -|
    +----------------------------------------+
    Metres of snow, from: [ ] 0  [.] 0.25  [:] 0.5  [-] 1  [+] 1.5  [*] 2  [%] 3  [@] 4
    B building  C container  o marked place. North is up, and a character is 1 m wide.

    """
}

test "a large map is shrunk to fit, and a character shows the deepest of its cells" {
  // Each character stands for 2 by 4 cells, on a map that's too wide or else too tall.
  (columns, rows) = each((119, 31), (41, 121))
  station = site_of(camp_json, flat_heights(columns, rows))
  var snow = Snow(columns * rows)
  for (column, row, depth) in [
    (4, 0, 500_000),
    (5, 3, 1_000_000),
    (6, 4, 250_000),
    (columns - 1, rows - 1, 4_000_000),
  ] {
    snow.carry(none, row * columns + column, depth)
  }

  snow.settle()
  drawn = draw(layout_file.parse(good_layout, station), snow)
  lines = drawn.lines().filter(line => line.starts_with("|"))
  expect lines.size == (rows + 3) / 4 and lines.all(line => line.size == (columns + 1) / 2 + 2)
  expect lines[0].ends_with(" @|")
  expect lines.last_items(5).map(line => line[..20]) == [
    "|           oo      ",
    "|          BooB     ",
    "|          BBBB  C  ",
    "|   .            C  ",
    "|  -            CC  ",
  ]
  expect drawn.ends_with("a character is 2 m wide.\n")
}
