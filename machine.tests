const layout = Layout { leaflet_feeder: 2, gauge: 3, sealer: 4, gate: 5, jam_reach: 1 }

const paper = Paper {
  flat_sheet: 100,
  folded_sheet: 300,
  leaflet: 450,
  empty_envelope: 200,
  tolerance: 60,
}

const with_leaflet: List<Letter> = [Letter { id: 1, pages: 1, has_leaflet: true }]

test "the stations have to be in order" {
  check(layout, paper, with_leaflet)
  bad = each(
    Layout { ..layout, leaflet_feeder: 0 },
    Layout { ..layout, leaflet_feeder: 3 },
    Layout { ..layout, gauge: 4 },
    Layout { ..layout, gate: 4 },
  )
  expect check(bad, paper, with_leaflet) fails :stations_out_of_order
}

test "the gauge has to be able to notice one sheet or one leaflet" {
  check(layout, Paper { ..paper, tolerance: 149 }, with_leaflet)
  expect check(layout, Paper { ..paper, tolerance: 150 }, with_leaflet) fails :tolerance_too_wide
  expect check(layout, Paper { ..paper, leaflet: 120 }, with_leaflet) fails :tolerance_too_wide
  expect check(layout, Paper { ..paper, flat_sheet: 0 }, with_leaflet) fails :no_sheet_thickness
  expect check(layout, Paper { ..paper, folded_sheet: 0 }, with_leaflet) fails :no_sheet_thickness
}

test "a job without leaflets needs no thickness for them" {
  check(layout, Paper { ..paper, leaflet: 0 }, [Letter { id: 1, pages: 1, has_leaflet: false }])
}

test "the reader tells one sheet from none and from two" {
  expect paper.is_one_sheet(each(51, 100, 149))
  expect not paper.is_one_sheet(each(0, 50, 150, 200, u32.max_value()))
}

test "an envelope has to be within the tolerance of its letter's thickness" {
  letter = Letter { id: 1, pages: 2, has_leaflet: true }
  expect paper.fits(letter, each(1190, 1250, 1310))
  expect not paper.fits(letter, each(0, 800, 1189, 1311))
  expect paper.fits(Letter { ..letter, has_leaflet: false }, 800)
}

test "an empty envelope isn't stray paper" {
  expect not paper.shows_contents(each(0, 200, 260))
  expect paper.shows_contents(261)
}

test "half of a sheet of odd thickness isn't rounded down" {
  odd = Paper { ..paper, folded_sheet: 301 }
  expect odd.is_short(1, false, 350) and not odd.is_short(1, false, 351)
  expect odd.is_thick(1, false, 652) and not odd.is_thick(1, false, 651)
}

test "the thickest envelope there can be is judged without overflow" {
  most = u32.max_value()
  thickest = Paper { ..paper, folded_sheet: most, leaflet: most, empty_envelope: most }
  expect thickest.is_short(u16.max_value(), true, each(0, most))
  expect not thickest.is_thick(u16.max_value(), true, each(0, most))
  expect not Paper { ..thickest, allowance: most }.can_count(u16.max_value(), true)
}

test "each reading is judged by the job's own paper" {
  card = Paper {
    flat_sheet: 251,
    folded_sheet: 800,
    leaflet: 90,
    empty_envelope: 1000,
    tolerance: 20,
  }

  expect card.is_one_sheet(each(126, 251, 376))
  expect not card.is_one_sheet(each(100, 125, 377))
  expect not card.shows_contents(each(261, 1020)) and card.shows_contents(1021)

  letter = Letter { id: 1, pages: 2, has_leaflet: true }
  expect card.fits(letter, each(2670, 2710)) and not card.fits(letter, each(2600, 2669, 2711))
}
