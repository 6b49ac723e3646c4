import ./fixtures { bad_layout, camp, good_layout, weather_header, westerlies }
import ./layout_file

fn aftermaths_of(layout_text: Str, record: Str) -> List<Aftermath> {
  run(layout_file.parse(layout_text, camp()), weather.parse(record), (_, _) => {})
}

fn door_digging(layout_text: Str, record: Str) -> Amount {
  digging_by_job(layout_file.parse(layout_text, camp()), weather.parse(record))[0]
}

test "one badly parked container buries the door" {
  // The storms bring 12 m³ to each metre of the container, and the door has the first 3 m of its
  // lee.
  expect 5_000_000 < door_digging(bad_layout, westerlies) < 15_000_000
  expect door_digging(good_layout, westerlies) < 500_000
}

test "snow that falls in still air lies where it fell, and is dug by the depth" {
  [first, second] = aftermaths_of(
    good_layout,
    weather_header + "2026-05-01 00:00,7,0,0,25\n2026-06-01 00:00,1,0,0,5",
  ) else panic("there are two storms")
  expect first.dug == [9 * 150_000] and second.dug == [9 * 50_000]
  expect second.balance
    == Balance { fallen: 360_000_000, blown_in: 0, lying: 360_000_000, airborne: 0, carried_off: 0 }
}

test "snow that has had a week to harden stays through a gale that would have stripped it" {
  snowfall = weather_header + "2026-05-01 00:00,1,0,0,10\n"
  fresh = aftermaths_of(good_layout, snowfall + "2026-05-01 01:00,4,90,25,0")
  hardened = aftermaths_of(good_layout, snowfall + "2026-05-08 01:00,4,90,25,0")
  expect hardened[1].balance.lying > fresh[0].balance.lying + 60_000_000
}

test "an hourly log and a summary of it give the same season" {
  var hourly = copy weather_header
  for hour in 0..6 { hourly.add("2026-05-01 0{hour}:00,1,250,20,1\n") }
  expect aftermaths_of(bad_layout, hourly)
    == aftermaths_of(bad_layout, weather_header + "2026-05-01 00:00,6,250,20,6")
}

test "a roof is level on sloping ground" {
  terrain = Terrain {
    grid: terrain.Grid { columns: 3, rows: 1, cell_mm: 1000 },
    heights: [1.0, 2.0, 3.0],
    header: "",
  }

  var ground = copy terrain.heights
  raise(edit ground, terrain, Rect { west: 0, south: 0, east: 2000, north: 1000 }, 2500)
  expect ground == [4.5, 4.5, 3.0]
}

type Bearing = Int where 0 <= it <= 360
type Speed = Int where 0 <= it <= 95
type Spells = List<(Bearing, Speed, u8)> where it.size <= 4

test "in any weather, the snow that's counted as fallen is what the record says" (spells: Spells) {
  var record = weather_header + "2026-05-01 00:00,1,0,0,1\n", centimetres = 1
  for day, (from, speed, snowfall) in spells {
    record.add("2026-06-0{day + 1} 00:00,1,{from},{speed},{snowfall}\n")
    centimetres += snowfall
  }

  last = aftermaths_of(bad_layout, record).last() else panic("there's a storm")
  expect last.balance.fallen == centimetres * 10_000 * 40 * 30
}
