// Members are saved with these numbers, so changing one would give its holders another role.
test "each role keeps its number" {
  expect List.filled_by(Role.all.size, number => role_numbered(number).name)
    == ["reader", "rig", "developer", "specialist", "admin"]
}
