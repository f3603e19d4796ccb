import ./samples { zone }

test "where zones overlap, the smallest error holds, in whatever order they come" {
  given = [zone(2, 6, "3"), zone(4, 4, "1/3"), zone(6, 65_535, "5")]
  zones = Zones(each(given, given.reversed()))
  errors = List.filled_by(8, input => zones.at(input)?.allowed_error.decimal(:ceiling) else "-")
  expect errors.join(" ") == "- - 3 3 0.3334 3 3 5"
  expect zones.at(65_535) == given[2]
}

type Small = Int where 0 <= it <= 7

test "each input gets the smallest error of the zones that have it" (drawn: List<[Small; 3]>) {
  zones = Zones(drawn.map(([first, more, error]) => zone(first, first + more, "{error}")))
  for input in 0..16 {
    smallest =
      drawn.filter(([first, more, _]) => first <= input <= first + more).map(each => each[2]).min()
    expect zones.at(input)?.allowed_error == smallest.map(error => fraction.whole(error))
  }
}
