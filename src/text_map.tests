import ./fixtures { camp, good_layout }
import ./layout_file

test "north is up, and each character shows the deeper of its two cells" {
  var snow = Snow(40 * 30)
  for (cell, depth) in [
    (29 * 40, 4_000_000),
    (28 * 40 + 1, 250_000),
    (2, 249_999),
    (39, 1_000_000),
  ] {
    snow.carry(none, cell, depth)
  }

  snow.settle()
  expect draw(layout_file.parse(good_layout, camp()), snow) == """
    +----------------------------------------+
    |@.                                      |
    |                                        |
    |                                        |
    |                                        |
    |                                        |
    |                                        |
    |                       ooo              |
    |                       ooo              |
    |                    BBBBBBBB            |
    |                    BBBBBBBB            |
    |                    BBBBBBBB    CC      |
    |                                CC      |
    |                                CC      |
    |                              CCCC      |
    |                              CCCC     -|
    +----------------------------------------+
    Metres of snow, from: [ ] 0  [.] 0.25  [:] 0.5  [-] 1  [+] 1.5  [*] 2  [%] 3  [@] 4
    B building  C container  o marked place. North is up, and a character is 1 m wide.

    """
}
