import test_tabs { BrowserTab, css, open_tab }
import ./helpers { begin_pull, open_small_school }

with test_tabs

// Across the chart, mark m is at 44 + 14m. Down it, score s is at 394 - 3.8s.
fn points(tab: BrowserTab, selector: Str) -> List<Text> {
  text = tab.attribute(css(selector), "points") else ""
  text.split(' ').list().map(point => Text(point))
}

fn y_of(point: Str) -> F64 {
  point.cut(',').1?.to_float() else panic("that isn't a point")
}

test "the curve starts as percentages, and the estimate is drawn inside its band" {
  tab = open_small_school()
  expect points(tab, ".curve") == ["44.0,394.0", "884.0,14.0"]
  (best, band) = (points(tab, ".best"), points(tab, ".band"))
  expect best.size == 61 and best[24] == "380.0,204.0" and best[30] == "464.0,166.0"
  expect band[24].starts_with("380.0,") and band[121 - 24].starts_with("380.0,")
  expect y_of(band[24]) <= 204.0 <= y_of(band[121 - 24])
}

test "each learner who sat is a dot in their level's color" {
  tab = open_small_school()
  expect [".dot", ".dot.rank-0", ".dot.rank-1"].map(it => tab.count(css(it))) == [12, 10, 2]
  expect tab.count(css(`.dot[cx="324"]`)) == 1 and tab.count(css(`.dot[cx="44"]`)) == 0
  expect points(tab, ".rank-1 .boundary") == ["44,204", "457,204", "457,474"]
}

test "the hatching covers all but marks 21 to 30" {
  tab = open_small_school()
  expect tab.count(css(".thin")) == 2
  expect tab.attribute(css(`.thin[x="44"]`), "width") == "287"
  expect tab.attribute(css(`.thin[x="471"]`), "width") == "413"
}

test "during a pull, the band, the boundary and the readout agree" {
  tab = open_tab("/")
  begin_pull(tab, (24, 40), (24, 50))
  band = points(tab, ".band")
  edges = [band[121 - 24], band[24]].map(point => ((394.0 - y_of(point)) / 3.8).round())
  expect edges == [48.0, 54.0] and tab.is_visible("Estimated score 51 (48–54)")
  expect points(tab, ".rank-1 .boundary") == ["44,204", "373,204", "373,474"]
  expect tab.count(css(".dot.rank-0")) == 28
}
