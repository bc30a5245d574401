fn table_of(rows: [(Millimeters, Hours)]) -> CoolingTable? {
  CoolingTable.of(rows.map(((up_to_mm, hours)) => Row { up_to_mm, hours }))
}

test "a thickness takes the first row that covers it" {
  cooling = table_of([(6, 4), (12, 8)]) else panic("the rows rise")
  expect cooling.hours_for(each(1, 6)) == 4
  expect cooling.hours_for(each(7, 12)) == 8
  expect cooling.hours_for(13) is none
}

expect CoolingTable().hours_for(1) is none
expect table_of([(6, 4), (12, 4)]) is not none
expect table_of([(12, 8), (6, 4)]) is none
expect table_of([(6, 4), (6, 8)]) is none
expect table_of([(6, 8), (12, 4)]) is none
