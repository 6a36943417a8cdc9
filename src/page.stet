// Where each thing is on the chart's page, in pixels from its top left corner.

pub const width = 1280
pub const height = 760

// The panels are one below another, and all have this left edge and this many columns.
pub const left = 90
pub const plot_width = 1080

pub data Panel { top: Int, height: Int }

pub fn Panel.bottom(self) -> Int { @top + @height }

// From the top of the page down. A text's y is its baseline.
pub const title_y = 30
pub const caption_y = 52
pub const layers = Panel { top: 68, height: 420 }
pub const strip_label_y = strip.top - 10
pub const strip = Panel { top: 524, height: 20 }
pub const lift_label_y = lift.top - 16
pub const lift = Panel { top: 590, height: 130 }
pub const times_y = lift.bottom() + 20
pub const footnote_y = lift.bottom() + 35

// The strip's frame stands clear, or it would hide a mark in the first or the last column.
pub const strip_clearance = 3

pub const half_line_width = 0.6
pub const triangle_size = 8

// A panel's axis is on its left.
pub const axis_title_x = 22
pub const tick_label_x = left - 8
pub const tick_length = 5
pub const least_tick_spacing = 25.0

// A text's baseline is this far below what it's centered on.
pub const baseline_drop = 4

// The legend is on the right of the layers.
pub const legend_x = left + plot_width + 20
pub const legend_title_y = layers.top + 10
pub const legend_top = layers.top + 26
pub const swatch_width = 18
pub const swatch_height = 20
pub const swatch_label_x = legend_x + swatch_width + 6
