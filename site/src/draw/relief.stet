// Shaded relief in the Swiss manner: warm light, cool shade, and more contrast toward the peaks.
import graphics { Grid }
import shading {
  Rgb, Vec2, abs, floor, fract, mix, noise, rgb, saturate, smoothstep, srgb, step, vec2, vec3,
}
import ../rules/grid { meters_between_pegs }
import ./ground { Ground, ground_at }
import ../world/places { map_size }
import ./ink { coverage, distance_to_box }

pub const paper = srgb(0xf3ecdc)
const frame_ink = srgb(0x4a4036)
const meadow = srgb(0xb4cda0)
const pasture = srgb(0xd3dcac)
const moor = srgb(0xe7dcba)
const rock = srgb(0xd9d2c6)
const snow = srgb(0xfffdf8)
const contour_ink = srgb(0x8a5f35)
const shallows = srgb(0xaed8dc)
const depths = srgb(0x6faec9)
pub const water_ink = srgb(0x3f86ad)

const meters_between_contours = 10

pub fn distance_off_map(at: Vec2) -> F32 { distance_to_box(at - map_size / 2, map_size / 2 + 0.5) }

pub fn relief_color(cells: Grid<Ground>, at: Vec2, pixel_size: F32) -> Rgb {
  outside = distance_off_map(at)
  if outside > 0 { return margin_color(at, outside, pixel_size) }

  here = ground_at(cells, at)
  rise_per_pixel = max(here.slope().length(), 0.01) * meters_between_pegs * pixel_size
  dry = (tint(here, at) * light(here, at)).mix(contour_ink, contours(here.height, rise_per_pixel))
  shore = coverage(abs(here.height) / rise_per_pixel - 0.6, 1)
  dry
    .mix(lake_color(here, rise_per_pixel), coverage(here.height, rise_per_pixel))
    .mix(water_ink, shore)
}

fn tint(here: Ground, at: Vec2) -> Rgb {
  height = here.height + (noise(at * 0.35) + noise(at * 1.3) * 0.5 - 0.75) * 16
  meadow
    .mix(pasture, smoothstep(0, 80, height))
    .mix(moor, smoothstep(70, 160, height))
    .mix(rock, rockiness(here))
    .mix(snow, smoothstep(205, 235, height - here.prominence * 3))
}

pub fn rockiness(here: Ground) -> F32 {
  smoothstep(0.55, 1.0, here.slope().length() + here.height / 900)
}

pub fn light(here: Ground, at: Vec2) -> Rgb {
  slope = here.slope() * 1.7 + crags(at) * (0.05 + rockiness(here) * 0.4)
  facing = vec3(-slope.x, -slope.y, 1).normalize_or_zero().dot(vec3(-0.52, -0.52, 0.68))
  contrast = mix(0.75, 1.1, saturate(here.height / 180))
  sun = 0.68 + (facing - 0.68 - here.shadow * 0.1 + here.prominence * 0.008) * contrast
  rgb(0.19, 0.27, 0.44)
    .mix(rgb(0.92, 0.92, 0.9), smoothstep(-0.25, 0.8, sun))
    .mix(rgb(1.16, 1.1, 0.98), smoothstep(0.65, 1.0, sun))
}

// The slope of the bumps that are too small for the survey to see.
fn crags(at: Vec2) -> Vec2 {
  (vec2(bumps(at + vec2(0.05, 0)), bumps(at + vec2(0, 0.05))) - bumps(at)) / 0.05
}

fn bumps(at: Vec2) -> F32 {
  turned = at.rotate(vec2(0.8, 0.6))
  noise(at * 3.1) * 0.12
    - abs(noise(turned * 0.55) - 0.5) * 1.2
    - abs(noise(turned.rotate(vec2(0.8, 0.6)) * 1.3) - 0.5) * 0.5
}

// Every fifth contour is heavier. The others fade where they would run together.
fn contours(height: F32, rise_per_pixel: F32) -> F32 {
  spacing = meters_between_contours / rise_per_pixel
  light_line = isoline(height, meters_between_contours, rise_per_pixel) * smoothstep(2, 7, spacing)
  max(light_line * 0.38, isoline(height, meters_between_contours * 5, rise_per_pixel) * 0.62)
}

fn isoline(height: F32, interval: F32, rise_per_pixel: F32) -> F32 {
  saturate(1 - abs(fract(height / interval + 0.5) - 0.5) * interval / rise_per_pixel)
}

fn lake_color(here: Ground, rise_per_pixel: F32) -> Rgb {
  water = shallows.mix(depths, smoothstep(0, -14, here.height))
  water.mix(water_ink, isoline(here.height, 3, rise_per_pixel) * 0.2)
}

// The border is checkered in lengths of ten pegs, so it's also the map's scale.
fn margin_color(at: Vec2, outside: F32, pixel_size: F32) -> Rgb {
  on_edge = at.max(vec2(0, 0)).min(map_size) / 10
  checker = step(0.25, fract((floor(on_edge.x) + floor(on_edge.y)) / 2))
  rules = min(outside, min(abs(outside - 0.5), abs(outside - 1.2)))
  paper.mix(
    frame_ink,
    max(checker * coverage(outside - 0.5, pixel_size), coverage(rules - 0.08, pixel_size)),
  )
}
