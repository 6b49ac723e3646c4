import ./fixtures { bad_layout, camp, weather_header }
import ./layout_file
import ./snow { Amount, Balance }

// A cell is 4 m², so 250,000 micrometres on one is a cubic metre.
const grid = Grid { columns: 10, rows: 10, cell_mm: 2000 }
const cubic_metre = 250_000

fn jobs() -> List<Job> {
  ["door", "valve", "road"].map(name => Job {
    name,
    cells: [0],
    max_depth: 0,
    piles: [],
    measure: :whole_cells,
  })
}

fn amounts(volumes: [Int]) -> List<Amount> { volumes.map(volume => Amount(volume * cubic_metre)) }

fn efforts(volumes: [Int]) -> List<Effort> { volumes.map(volume => Effort(volume * cubic_metre)) }

fn balance(volumes: [Int]) -> Balance {
  [fallen, blown_in, lying, airborne, carried_off] = amounts(volumes) else panic("there are five")
  Balance { fallen, blown_in, lying, airborne, carried_off }
}

test "each of a season's figures is in its own row and column, in cubic metres" {
  storms = weather.parse(
    weather_header + """
      2026-05-01 00:00,2,80,12,1
      2026-05-01 02:00,3,95,21.5,2.5
      2026-05-01 09:00,1,110,9,0
      2026-06-01 12:00,4,270,15,0
      """
  )
  aftermaths = [
    Aftermath { balance: balance([14, 30, 25, 1, 18]), diggings: [amounts([3, 0, 7])], hauled: 0 },
    Aftermath { balance: balance([14, 50, 33, 2, 29]), diggings: [amounts([5, 0, 0])], hauled: 0 },
  ]
  expect season_tables(grid, jobs(), storms, aftermaths) == """
    Storms
    storm             start  hours  peak m/s  from  snowfall cm  dug m³
    1      2026-05-01 00:00     10      21.5   95°          3.5    10.0
    2      2026-06-01 12:00      4      15.0  270°          0.0     5.0

    All snow so far, as each storm ends, in m³
    storm  fallen  + blown in  = lying  + airborne  + carried off
    1        14.0        30.0     25.0         1.0           18.0
    2        14.0        50.0     33.0         2.0           29.0

    Digging
    place  times  most m³  total m³
    door       2      5.0       8.0
    valve      0      0.0       0.0
    road       1      7.0       7.0
    all        2     10.0      15.0

    """
}

test "a storm's total is of all its diggings, and `times` and `most` are of single ones" {
  storms = weather.parse(weather_header + "2026-05-01 00:00,96,80,12,1")
  diggings = [amounts([3, 0, 1]), amounts([0, 0, 0]), amounts([2, 0, 4]), amounts([0, 1, 0])]
  dug = effort.summarize(jobs(), [diggings])
  expect storm_table(grid, storms, dug).ends_with(" 11.0\n")
  expect digging_table(grid, jobs(), dug) == """
    Digging
    place  times  most m³  total m³
    door       2      3.0       5.0
    valve      1      1.0       1.0
    road       2      4.0       5.0
    all        3      6.0      11.0

    """
}

test "layouts are ranked by their digging at all places together" {
  scores = [
    Score { name: "worst", by_job: efforts([1, 9, 2]) },
    Score { name: "tied", by_job: efforts([2, 3, 4]) },
    Score { name: "best", by_job: efforts([4, 0, 3]) },
    Score { name: "also", by_job: efforts([0, 8, 1]) },
  ]
  expect comparison(grid, jobs(), scores) == """
    Digging over the season in m³, best layout first
    place          best  tied  also  worst
    door            4.0   2.0   0.0    1.0
    valve           0.0   3.0   8.0    9.0
    road            3.0   4.0   1.0    2.0
    all             7.0   9.0   9.0   12.0
    over the best   0.0   2.0   2.0    5.0

    """
}

test "only the containers that move are listed, with where they go" {
  station = camp()
  before = layout_file.parse(bad_layout, station)
  after = layout_file.parse(bad_layout.replace("30,1,east-west", "2.5,7,north-south"), station)
  expect moves(before, after, tried: 1) == """
    Moves
    container  from             to
    blue       30, 1 east-west  2.5, 7 north-south

    """
}
