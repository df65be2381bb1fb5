import volume { Period, Volume }

test "a folder has its own period, or that of the nearest one above" (own: Period) {
  var v = Volume.new(100)
  for path in ["/clerk", "/clerk/agendas", "/clerk/agendas/2027"] { v.make_folder(path) }
  expect v.period("/clerk/agendas/2027") is none
  v.set_period("/clerk", :years(7))
  v.set_period("/clerk/agendas", own)
  expect v.period("/clerk/agendas/2027") == own and v.period("/") is none
  v.set_period("/clerk/agendas", none)
  expect v.period("/clerk/agendas/2027") == :years(7)
}
