test "there are 66 clouds, and none is listed twice" {
  expect all_clouds().size == 66
  expect Set.of(all_clouds()).size == 66
}

expect Cloud.cut_at(2, 7) == Cloud { plates: 2, columns: 5, tumbling: 3 }
expect Cloud.cut_at(7, 2) == Cloud.cut_at(2, 7)
expect Kind.all.map(kind => Cloud.cut_at(2, 7).shares(kind)) == [2, 5, 3]

expect Cloud.cut_at(2, 7).shares_from(Cloud.cut_at(4, 5)) == 4
expect Cloud.cut_at(10, 10).shares_from(Cloud.cut_at(0, 0)) == 10

expect Cloud.cut_at(1, 4).describe() == "1 plate, 3 columns, 6 tumbling"
