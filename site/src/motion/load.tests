fn is_about(found: F64, wanted: F64) -> Bool { found.is_near(wanted, 1e-9) }

test "with nothing standing, the hand goes by the worst load" {
  load = Load { tapes: 0.0, strain: 0.2, layers: 0.6, standing: none }
  expect (load.total(), load.added(), load.blamed_on_layers()) == (0.6, 0.6, 0.6)
}

test "a pull's load is a share of the room that a tape has left" {
  standing = Load { tapes: 0.0, strain: 0.6, layers: 0.5, standing: none }.as_standing()
  load = Load { tapes: 0.0, strain: 0.8, layers: 0.6, standing }
  expect load.total() == 0.8 and is_about(load.added(), 0.5)
  expect is_about(load.blamed_on_layers(), 0.1)

  // Past the creases' own share, the layers have 0.15 left.
  jammed = Load { ..load, layers: 0.87 }
  expect is_about(jammed.added(), 0.8) and is_about(jammed.blamed_on_layers(), 0.8)
}
