import random
import ./grid { Split }
import ./lab {
  answer_waiting, draw_campaign, draw_narrowing_campaign, next_points, run_to_end, small_campaign,
}

fn drawn(campaign: Campaign) -> Text { draw(campaign, Atlas(campaign)) }

fn ozone_pictures(campaign: Campaign) -> List<Text> {
  pictures = drawn(campaign).split_text("crispEdges").map(rest => "{rest.cut_text("</g>").0}")
  expect pictures.size > 1
  pictures[1..]
}

test "a failure is marked, and isn't on the color scale" {
  var campaign = small_campaign()
  run_to_end(edit campaign, (x, y, _) => if x + y == 0.0 {
    :failed("")
  } else {
    :finished(50.0 + x)
  })

  expect color_scale(campaign.ledger.evidence()) == Scale { low: 50.0, high: 66.0 }
  expect drawn(campaign).contains(
    "<rect x='0' y='200' width='200' height='200' stroke-width='0.6' fill='{status_color(:failed)}'>"
      + "<title>blocked by a failed run: 0, 0 to 8, 8</title>"
  )

  expect drawn(campaign).contains(marker(0.0, 400.0, :failed("")).text())
  expect drawn(campaign).contains(rectangle(0, 398, 100, 2, no_estimate_color).text())
}

test "a coarse region doesn't paint over the failures of a finer one below it" {
  var campaign = small_campaign(axis_count: 3, depth: 1, tolerance: 3.0)
  run_to_end(edit campaign, (x, _, z) => {
    if z == 4.0 and [1.0, 3.0, 5.0, 7.0].has(x) { return :failed("") }
    :finished(if z == 0.0 and [2.0, 6.0].has(x) { 50.0 } else { 40.0 })
  })

  expect campaign.ledger.jobs.count(job => job.outcome is :failed(_)) == 20
  picture = ozone_pictures(campaign)[2]
  expect picture.count("width='400' height='2' fill='{no_estimate_color}'") == 200
  expect picture.count("<rect") == 200
}

fn attribute(element: Str, name: Str) -> Text? {
  (_, rest) = element.cut_text(" {name}='")
  "{(try rest).cut('\'').0}"
}

fn number(element: Str, name: Str) -> F64 {
  attribute(element, name)?.to_float() else panic("{element} has no {name}")
}

// A rectangle that was read from the SVG, in pixels from its panel's top left corner.
data Rect { x: F64, y: F64, width: F64, height: F64, fill: Text? }

fn read_rect(element: Str) -> Rect {
  Rect {
    x: number(element, "x"),
    y: number(element, "y"),
    width: number(element, "width"),
    height: number(element, "height"),
    fill: attribute(element, "fill"),
  }
}

fn Rect.covers(self, x: F64, y: F64) -> Bool { @x <= x <= @x + @width and @y <= y <= @y + @height }

// The colors that `estimate` allows at some conditions. There's a choice only on a grid line, or
// where rounding could decide between two bands.
fn allowed_colors(campaign: Campaign, atlas: Atlas, scale: Scale, at: [F64; 3]) -> List<Text> {
  var colors = List<Text>()
  for (right, up) in [(-1e-8, -1e-8), (-1e-8, 1e-8), (1e-8, -1e-8), (1e-8, 1e-8)] {
    values = [at[0] + right, at[1] + up, at[2]]
    place = campaign.space.locate(values[..campaign.space.axes.size]) else panic("it's inside")
    if atlas.look_up(place).estimate is :interpolated(ozone) {
      for rounding in [-1e-6, 1e-6] { colors.push(scale.color(ozone + rounding)) }
    } else {
      colors.push(no_estimate_color)
    }
  }

  colors
}

fn expect_tiles_show_estimates(edit rng: random.Rng, campaign: Campaign) {
  atlas = Atlas(campaign)
  scale = color_scale(atlas.evidence) else {
    expect not drawn(campaign).contains("crispEdges")
    return
  }

  for row, picture in ozone_pictures(campaign) {
    rects = picture.split_text("<rect").list()[1..].map(element => read_rect(element))
    z = 16.0 * F64(row) / F64(campaign.space.coarse_points - 1)
    for _ in 0..200 {
      (x, y) = (F64(2 * rng.below(200) + 1), F64(2 * rng.below(200) + 1))
      shown = rects.last_where(rect => rect.covers(x, y))?.fill else panic("a tile is missing")
      expect allowed_colors(campaign, atlas, scale, [x / 25.0, 16.0 - y / 25.0, z]).has(shown)
    }
  }
}

test "each tile shows what estimate gives at its middle" (seed: u64) {
  var rng = random.new(seed)
  campaign = draw_campaign(edit rng)
  expect_tiles_show_estimates(edit rng, campaign)
}

test "a campaign with no results has no tiles" {
  var rng = random.new(0), campaign = small_campaign(axis_count: each(2, 3))
  outcome: Outcome = each(:waiting, :failed(""), :lost)
  _ = next_points(edit campaign)
  answer_waiting(edit campaign, (_, _, _) => outcome)
  expect_tiles_show_estimates(edit rng, campaign)
}

test "a late result is in the ozone picture, whether its retry is out, failed or lost" {
  var prompt = small_campaign(), late = small_campaign()
  _ = next_points(edit prompt)
  answer_waiting(edit prompt, (x, y, _) => :finished(x + y))
  _ = next_points(edit late)
  answer_waiting(edit late, (x, y, _) => if x + y == 0.0 { :lost } else { :finished(x + y) })
  expect next_points(edit late) == [[0, 0, 0]]
  late.ledger.record(0, :finished(0.0))
  late.ledger.record(25, each(:waiting, :failed(""), :lost))
  expect ozone_pictures(late) == ozone_pictures(prompt)
}

test "the threshold is drawn where it's crossed" {
  var campaign = small_campaign(threshold: 4.0)
  run_to_end(edit campaign, (x, _, _) => :finished(x))
  expect drawn(campaign).count("v-2") == 200
  expect drawn(campaign).contains("M100 400v-2M100 398v-2")
}

test "an unresolved region between two levels is drawn over the settled ones" {
  var campaign = small_campaign(axis_count: 3, coarse_points: 3)
  for region in [0, 0, 2] { campaign.mesh.split(Split { region, axis: 2 }) }
  _ = next_points(edit campaign)
  answer_waiting(edit campaign, (_, _, z) => if z == 5.0 { :waiting } else { :finished(1.0) })
  (_, some(slab)) = drawn(campaign).cut_text("Regions at z 4 to 12") else panic("there's no slab")
  expect slab.cut_text("</g>\n<circle").0
    .ends_with("awaiting results: 0, 0, 4 to 16, 16, 6</title></rect>\n")
}

data Outlined { rect: Rect, stroke: F64 }
data Dot { x: F64, y: F64, radius: F64 }

// A panel's regions in the order that they're drawn, and its finished jobs' dots.
data Marks { regions: List<Outlined>, dots: List<Dot> }

fn region_panels(campaign: Campaign) -> List<Marks> {
  svg = drawn(campaign)
  svg.split_text(">Regions").list()[1..].map(text => {
    elements = text.split('<').list()
    var marks = Marks { regions: [], dots: [] }
    for at, element in elements {
      if element.starts_with("rect") and elements[at + 1].starts_with("title") {
        stroke = number(element, "stroke-width")
        marks.regions.push(Outlined { rect: read_rect(element), stroke })
      } else if element.starts_with("circle") and attribute(element, "fill") is none {
        (x, y) = (number(element, "cx"), number(element, "cy"))
        marks.dots.push(Dot { x, y, radius: number(element, "r") })
      }
    }

    marks
  })
}

// How far a place is outside the rectangle, along either axis. It's negative inside.
fn Rect.distance(self, x: F64, y: F64) -> F64 {
  max(max(@x - x, x - @x - @width), max(@y - y, y - @y - @height))
}

// The part of a region that's under a dot or an outline, from 200 evenly scattered places.
fn Marks.hidden_share(self, position: Size) -> F64 {
  rect = @regions[position].rect
  dots = @dots.filter(dot => rect.distance(dot.x, dot.y) < dot.radius)
  var hidden = 0
  for index in 0..200 {
    x = rect.x + rect.width * (F64(index) + 0.5) / 200.0
    y = rect.y + rect.height * (F64(index * 123 % 200) + 0.5) / 200.0
    if dots.any(dot => (dot.x - x).powi(2) + (dot.y - y).powi(2) < dot.radius.powi(2))
        or @regions[position..].any(over => over.rect.distance(x, y).abs() < over.stroke / 2.0) {
      hidden += 1
    }
  }

  F64(hidden) / 200.0
}

// A finished campaign of 256 steps, with a jump along a diagonal.
fn cliff() -> Campaign {
  var campaign = small_campaign(budget: 3000, depth: 6, tolerance: 3.0)
  run_to_end(edit campaign, (x, y, _) => :finished(if x + y > 96.0 { 80.0 } else { 40.0 }))
  campaign
}

test "a line of regions that are too sharp shows between the dots" {
  marks = region_panels(cliff())[0]
  expect marks.dots.size == 1209
  expect marks.regions.count(region => region.rect.fill == status_color(:too_sharp)) == 97
  for position, region in marks.regions {
    if region.rect.fill == status_color(:too_sharp) { expect marks.hidden_share(position) <= 0.5 }
  }
}

test "only dots and outlines shrink, and only near fine regions" {
  var campaign = cliff()
  marks = region_panels(campaign)[0]
  expect marks.dots.has(Dot { x: 300.0, y: 100.0, radius: 1.6 })
  expect marks.dots.has(Dot { x: 75.0, y: 325.0, radius: 0.4 })
  expect marks.regions.first_where(region => region.rect.covers(300.0, 100.0))?.stroke == 0.6

  outcome: Outcome = each(:waiting, :failed(""), :lost)
  campaign.ledger.record(campaign.ledger.latest[[48, 48, 0]], outcome)
  expect drawn(campaign).contains(marker(75.0, 325.0, outcome).text())
}

test "dots and outlines hide at most half of any unresolved region" (seed: u64) {
  var rng = random.new(seed)
  campaign = draw_narrowing_campaign(edit rng)
  panels = region_panels(campaign)
  for marks in panels {
    for position, region in marks.regions {
      expect region.rect.fill == status_color(:settled) or marks.hidden_share(position) <= 0.5
    }
  }

  // Leaving them out isn't the way to do it.
  expect panels.all(marks => marks.regions.all(region => region.stroke > 0.0))
  expect panels.sum(marks => marks.dots.count(dot => dot.radius > 0.0))
    == campaign.ledger.jobs.count(job => job.outcome is :finished(_))
}

test "a narrow axis has labels that tell its levels apart" {
  axes: List<Text> = ["kelvin=298.1:298.2", "voc=0:80", "ch4=1.8001:1.8005"]
  svg = drawn(small_campaign(axis_count: 3, axes: axes))
  expect svg.contains(each(">298.125<", ">298.15<", "at ch4 = 1.8002<", "ch4 1.80015 to 1.80025<"))
}

// The numbers that a reader sees in some SVG, in order.
fn numbers_shown(svg: Str) -> List<F64> {
  texts = svg.split_text("</text>").map(part => "{part.cut_last('>').1 else ""}")
  texts.flat_map(text => text.words().filter_map(word => word.to_float()))
}

type Exponent = Int where -12 <= it <= 12
type Narrowness = Int where -3 <= it <= 7

test "each number on the map says where it is in its range" (
  digits: u16,
  exponent: Exponent,
  narrowness: Narrowness,
  is_log: Bool,
  is_negative: Bool,
) {
  size = (F64(digits) + 1.0) / 7.0 * F64(10).pow(F64(exponent))
  low = if is_negative and not is_log { -size } else { size }
  high = low + size / F64(10).pow(F64(narrowness))
  range = "{low}:{high}{if is_log { ":log" } else { "" }}"
  svg = drawn(small_campaign(axis_count: 3, axes: ["x={range}", "y={range}", "z={range}"]))

  // Each row has its level and its ticks on the left, and its slab and its ticks on the right.
  ticks = List.filled_by(10, index => F64(index / 2) / 4.0)
  var places = List<F64>()
  for level in [0.0, 0.25, 0.5, 0.75, 1.0] {
    places += [level] + ticks + [max(level - 0.125, 0.0), min(level + 0.125, 1.0)] + ticks
  }

  shown = numbers_shown(svg.cut_text("bold").1 else panic("there's no panel"))
  expect shown.size == places.size
  for index, value in shown {
    place = if is_log {
      (value / low).ln() / (high / low).ln()
    } else {
      (value - low) / (high - low)
    }

    expect (place - places[index]).abs() < 0.005
  }

  legend = moved(0, 0, ozone_legend(Scale { low, high }, small_campaign().policy.goal))
  thirds = numbers_shown(legend.text()).map(value => 3.0 * (value - low) / (high - low))
  expect thirds.map(third => third.round_to(1)) == [0.0, 1.0, 2.0, 3.0]
}

test "any results can be drawn" {
  (low, high) = each((0.0, 0.0), (0.0, 5e-324), (F64.min_value(), F64.max_value()))
  var campaign = small_campaign(budget: 25, threshold: 0.0)
  expect drawn(campaign).contains("runs not yet issued, 100%")
  run_to_end(edit campaign, (x, _, _) => :finished(if x < 8.0 { low } else { high }))
  expect not drawn(campaign).contains(each("NaN", "nan", "Inf", "inf"))
}
