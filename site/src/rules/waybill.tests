test "a way round a closed line isn't said to be cheaper than that line" {
  var railway = Railway()
  expect railway.begin(:convert(:skarn_tarnwick, :broad))
  expect Waybill.of(Routes(Layout.open(railway)), :skarn, :tarnwick)
    is some(Waybill { miles: 162, handling: 0, detour: 0, .. })
}
