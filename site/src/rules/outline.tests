import ./grid { Grid, point }
import ./layout { Layout, Mark }

fn shorelines_of(marks: [Mark]) -> List<List<Point>> {
  shorelines(Terrain(Layout { grid: Grid { columns: 80, rows: 60 }, marks }))
}

test "an empty pond has one shore, and a bank across it makes two" {
  expect shorelines_of([]).size == 1
  expect shorelines_of([:stroke(:bank, [point(30, 0), point(50, 59)])]).size == 2
}

test "a dab of bank is traced as a circle, in short steps" {
  center = point(40.3, 30.1)
  [_, island] = shorelines_of([:stroke(:bank, [center])]) else panic("there should be two shores")
  for i, place in island {
    expect ((place - center).length() - 4.0).abs() < 0.05
    expect (place - island[(i + 1) % island.size]).length() < 1.5
  }
}
