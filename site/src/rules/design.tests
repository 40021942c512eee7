import ./grid { Side }

// These are told apart by their widths.
fn ponds(widths: [Side]) -> List<Layout> {
  widths.map(columns => Layout { grid: Grid { columns, rows: 8 } })
}

test "a tab that catches up keeps what either tab added, and not what either removed" {
  var design = Design { layout: ponds([15])[0], scene: none, shelf: ponds([14, 11, 12]) }
  design.catch_up(ponds([11, 12, 13]), ponds([16, 15, 12, 13]))
  expect design.ponds() == ponds([15, 16, 14, 12])
}
