// The map, as SVG. Each row has ozone on the left and the regions' statuses on the right. Three
// conditions get a row for each of the coarse grid's levels of the third.
import markup
import printf
import ./atlas { Atlas }
import ./campaign { Campaign, Surveyed }
import ./grid { Point, Region, Step }
import ./ledger { Evidence, Outcome, Progress }
import ./mark_sizes { MarkSizes, full_dot_radius }
import ./space { Axis, Space }
import ./summary
import ./surface { Surface }
import ./verdict { Goal, Status }

// These are in pixels.
const page_width = 1040
const panel = 400
const tile = 2
const left_panel_x = 90
const right_panel_x = 600
const legend_y = 100
const first_row_y = 250
const row_height = 490

// Rounding may move a label's number by this part of its range, which is less than a pixel.
const label_slack = 0.001

const ink = "#222222"
const no_estimate_color = "#e4e4e4"
const threshold_color = "#ff3b30"

const band_colors: List<Text> = [
  "#440154", "#482173", "#433e85", "#38588c", "#2d708e", "#25858e",
  "#1e9b8a", "#2ab07f", "#52c569", "#86d549", "#c2df23", "#fde725",
]

table status_color(status: Status) -> Str {
  :awaiting  => "#7fb8e6"
  :rough     => "#f7a440"
  :crossing  => "#f7e06e"
  :unsampled => "#c4c4c4"
  :failed    => "#ef8a80"
  :lost      => "#c49a78"
  :too_sharp => "#c193d8"
  :settled   => "#edf6ec"
}

pub fn draw(campaign: Campaign, atlas: Atlas) -> Text {
  survey = atlas.survey
  progress = campaign.ledger.progress()
  scale = color_scale(atlas.evidence)
  layers = layers_of(campaign.space)
  names = campaign.space.axes.map(axis => axis.name).join(", ")
  var parts: List<Html> = [
    "<text x='{left_panel_x}' y='36' font-size='22'>Ozone by {names}</text>",
    label(left_panel_x, 60, summary.describe_jobs(campaign)),
    label(left_panel_x, 78, "Goal: {summary.describe_goal(campaign.policy.goal)}"),
    moved(left_panel_x, legend_y, ozone_legend(scale, campaign.policy.goal)),
    moved(right_panel_x, legend_y, status_legend(campaign, survey)),
  ]

  for row, layer in layers {
    y = first_row_y + row * row_height
    parts.push(moved(left_panel_x, y, ozone_panel(campaign, atlas, layer, scale)))
    parts.push(moved(right_panel_x, y, status_panel(campaign.space, survey, progress, layer)))
  }

  height = first_row_y + layers.size * row_height - 20
  page: Html = """
    <svg xmlns='http://www.w3.org/2000/svg' width='{page_width}' height='{height}' viewBox='0 0 {page_width} {height}' font-family='sans-serif' font-size='13' fill='{ink}'>
    {rectangle(0, 0, page_width, height, "#ffffff")}{parts}</svg>

    """
  page.text()
}

// A level of the third axis, and the slab of steps that are nearer to it than to any other level.
data Layer { level: Step, from: F64, to: F64 }

fn layers_of(space: Space) -> List<Layer> {
  spacing = space.steps / (space.coarse_points - 1)
  List.filled_by(if space.axes.size == 3 { space.coarse_points } else { 1 }, index => {
    level = index * spacing
    Layer { level, from: F64(level) - F64(spacing) / 2.0, to: F64(level) + F64(spacing) / 2.0 }
  })
}

fn Layer.slab_has(self, point: Point) -> Bool { @from <= F64(point[2]) < @to }

fn Layer.slab_overlaps(self, region: Region) -> Bool {
  F64(region.high[2]) > @from and F64(region.low[2]) < @to
}

// The end of an ozone panel's title. With two axes there's nothing to add.
fn Layer.describe_level(self, space: Space) -> Text {
  axis = space.axes.get(2) else return ""
  " at {axis.name} = {axis_number(axis, F64(@level) / F64(space.steps))}"
}

// The same for a panel of regions.
fn Layer.describe_slab(self, space: Space) -> Text {
  axis = space.axes.get(2) else return ""
  from = axis_number(axis, max(@from / F64(space.steps), 0.0))
  to = axis_number(axis, min(@to / F64(space.steps), 1.0))
  " at {axis.name} {from} to {to}"
}

// The lowest and highest results.
data Scale { low: F64, high: F64 }

// This goes by the evidence, as the tiles that it colors do.
fn color_scale(evidence: Evidence) -> Scale? {
  values = evidence.by_point.filter_map((_, outcome) => if outcome is :finished(ozone) {
    F64(ozone)
  } else {
    none
  })

  Scale { low: try values.min_by(value => value), high: try values.max_by(value => value) }
}

fn Scale.color(self, ozone: F64) -> Str {
  // Halving first keeps the differences finite.
  fraction = if @low < @high {
    (ozone / 2.0 - @low / 2.0) / (@high / 2.0 - @low / 2.0)
  } else {
    0.5
  }

  band_colors[(fraction * F64(band_colors.size)).to_int_clamped(0, band_colors.size - 1)]
}

fn ozone_legend(scale: Scale?, goal: Goal) -> List<Html> {
  var parts: List<Html> = [
    rectangle(0, 54, 14, 14, no_estimate_color),
    label(20, 66, "no estimate"),
  ]
  if scale is some(range) {
    for band, color in band_colors { parts.push(rectangle(band * 33, 0, 33, 18, color)) }
    slack = range.high * label_slack - range.low * label_slack
    for third in 0..=3 {
      fraction = F64(third) / 3.0
      value = range.low * (1.0 - fraction) + range.high * fraction
      parts.push(label(third * 132, 34, short_number(value, slack), "middle"))
    }
  }

  if goal.threshold is some(level) {
    parts.push(rectangle(132, 60, 14, 3, threshold_color))
    parts.push(label(152, 66, "threshold of {level}"))
  }

  parts
}

fn ozone_panel(campaign: Campaign, atlas: Atlas, layer: Layer, scale: Scale?) -> List<Html> {
  var parts: List<Html> = [rectangle(0, 0, panel, panel, no_estimate_color)]
  if scale is some(range) {
    estimates = surface.estimate(atlas, campaign.space.steps, layer.level, panel / tile)
    parts.push(bands(estimates, range))
    parts.push(threshold_line(estimates, campaign.policy.goal))
  }

  parts + frame(campaign.space, "Ozone, interpolated{layer.describe_level(campaign.space)}")
}

// Each run of tiles of one color in a row is one rectangle.
fn bands(estimates: Surface, scale: Scale) -> Html {
  var rectangles = List<Html>()
  for row in 0..estimates.side {
    colors = List.filled_by(estimates.side, column => {
      if estimates.at(column, row) is some(ozone) { scale.color(ozone) } else { no_estimate_color }
    })

    var start = 0
    for end in 1..=colors.size {
      if end == colors.size or colors[end] != colors[start] {
        top = panel - (row + 1) * tile
        rectangles.push(rectangle(start * tile, top, (end - start) * tile, tile, colors[start]))
        start = end
      }
    }
  }

  "<g shape-rendering='crispEdges'>{rectangles}</g>"
}

// The edges between tiles that are on opposite sides of the threshold.
fn threshold_line(estimates: Surface, goal: Goal) -> Html {
  var path = ""
  for row in 0..estimates.side {
    for column in 0..estimates.side {
      here = estimates.at(column, row) else continue
      corner = "M{column * tile} {panel - row * tile}"
      if column > 0
          and estimates.at(column - 1, row) is some(left)
          and goal.is_crossed(here, left) {
        path.add("{corner}v-{tile}")
      }

      if row > 0 and estimates.at(column, row - 1) is some(below) and goal.is_crossed(here, below) {
        path.add("{corner}h{tile}")
      }
    }
  }

  "<path d='{path}' fill='none' stroke='{threshold_color}' stroke-width='2' stroke-linecap='round'/>\n"
}

fn status_legend(campaign: Campaign, survey: [Surveyed]) -> List<Html> {
  var parts = List<Html>(), y = 0
  for status in Status.all {
    if not survey.any(entry => entry.status == status) { continue }
    parts.push("<g stroke='#888888'>{rectangle(0, y, 14, 12, status_color(status))}</g>")
    parts.push(
      label(20, y + 11, "{status.label}, {summary.share_of_map(campaign, survey, status)}")
    )
    y += 15
  }

  outcomes: List<Outcome> = [:finished(0.0), :waiting, :failed(""), :lost]
  for index, outcome in outcomes {
    parts.push(marker(325.0, F64(index * 15 + 6), outcome))
    parts.push(label(337, index * 15 + 11, outcome.word()))
  }

  parts
}

// This shows all of a slab, seen from above.
fn status_panel(space: Space, survey: [Surveyed], progress: Progress, layer: Layer) -> List<Html> {
  shown = survey.filter(entry => layer.slab_overlaps(entry.region))
  points = progress.by_point.keys().filter(point => layer.slab_has(point))
  boxes = shown.map(entry => entry.region) + points.map(point => Region.of_point(point))
  sizes = MarkSizes(boxes, space.steps, panel)

  var parts = frame(space, "Regions{layer.describe_slab(space)}")
  parts.push(region_rectangles(space, shown, sizes))
  parts + point_markers(space, points, progress, sizes)
}

// Unresolved regions are drawn over settled ones, so none can hide between two levels.
fn region_rectangles(space: Space, shown: [Surveyed], sizes: MarkSizes) -> Html {
  var regions = List<Html>()
  for Surveyed { region, status } in shown.sorted_by(entry => -Int(entry.status)) {
    stroke = sizes.outline_width(region)
    (left, bottom) = pixel(space, region.low)
    (right, top) = pixel(space, region.high)
    span = "{space.conditions(region.low).join(", ")} to {space.conditions(region.high).join(", ")}"
    regions.push("""
      <rect x='{left}' y='{top}' width='{right - left}' height='{bottom - top}' stroke-width='{stroke}' fill='{status_color(status)}'><title>{status.label}: {span}</title></rect>

      """)
  }

  "<g stroke='#888888'>{regions}</g>\n"
}

// These go by the progress, as the regions' statuses do, so a point is marked as waiting while its
// retry is out. The finished ones are drawn first, so that they hide no other.
fn point_markers(
  space: Space,
  points: [Point],
  progress: Progress,
  sizes: MarkSizes,
) -> List<Html> {
  points.sorted_by(point => progress.by_point[point] is not :finished(_)).map(point => {
    (x, y) = pixel(space, point)
    marker(x, y, progress.by_point[point], sizes.dot_radius(point))
  })
}

fn pixel(space: Space, point: Point) -> (F64, F64) {
  per_step = F64(panel) / F64(space.steps)
  (F64(point[0]) * per_step, F64(panel) - F64(point[1]) * per_step)
}

fn marker(x: F64, y: F64, outcome: Outcome, dot_radius: F64 = full_dot_radius) -> Html {
  match outcome {
    :finished(_) => "<circle cx='{x}' cy='{y}' r='{dot_radius}'/>\n"
    :waiting => "<circle cx='{x}' cy='{y}' r='3.5' fill='#ffffff' stroke='#14508c'/>\n"
    :failed(_) => "<path d='M{x} {y}m-4 -4l8 8m0 -8l-8 8' stroke='#a50f15' stroke-width='2'/>\n"
    :lost => "<path d='M{x} {y}m0 -5l5 9l-10 0z' fill='#ffffff' stroke='#5c3510'/>\n"
  }
}

// A panel's title, ticks and axis names.
fn frame(space: Space, title: Str) -> List<Html> {
  (across, up) = (space.axes[0], space.axes[1])
  var parts: List<Html> = [
    "<text x='0' y='-12' font-size='15' font-weight='bold'>{title}</text>\n",
    label(panel / 2, panel + 42, axis_title(across), "middle"),
    "<g transform='translate(-66 {panel / 2}) rotate(-90)'>{label(0, 0, axis_title(up), "middle")}</g>",
  ]

  for quarter in 0..=4 {
    fraction = F64(quarter) / 4.0
    offset = quarter * panel / 4
    parts.push(rectangle(offset, panel, 1, 7, ink))
    parts.push(label(offset, panel + 22, axis_number(across, fraction), "middle"))
    parts.push(rectangle(-7, panel - offset, 7, 1, ink))
    parts.push(label(-10, panel - offset + 5, axis_number(up, fraction), "end"))
  }

  parts
}

fn axis_title(axis: Axis) -> Text {
  if axis.is_log { "{axis.name} (log scale)" } else { axis.name }
}

// The value that's this fraction of the way along the axis.
fn axis_number(axis: Axis, fraction: F64) -> Text {
  nearby = if fraction < 0.5 { fraction + label_slack } else { fraction - label_slack }
  value = axis.value_at(fraction)
  short_number(value, (axis.value_at(nearby) - value).abs())
}

// It has four digits, or as many more as it takes to be within `slack`, up to a job list's twelve.
fn short_number(value: F64, slack: F64) -> Text {
  for digits in 4..12 {
    text = printf.format_double(value, 'g', digits)
    if text.to_float() is some(shown) and (shown - value).abs() <= slack { return text }
  }

  printf.format_double(value, 'g', 12)
}

fn rectangle(x: Int, y: Int, width: Int, height: Int, color: Str) -> Html {
  "<rect x='{x}' y='{y}' width='{width}' height='{height}' fill='{color}'/>\n"
}

fn label(x: Int, y: Int, words: Str, anchor: Str = "start") -> Html {
  "<text x='{x}' y='{y}' text-anchor='{anchor}'>{words}</text>\n"
}

fn moved(x: Int, y: Int, parts: List<Html>) -> Html {
  "<g transform='translate({x} {y})'>\n{parts}</g>\n"
}
