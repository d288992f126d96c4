// Shapes and paint, for all the shaders.
import shading { Rgb, Rgba, Vec2, fract, saturate, srgb }

pub const dark_ink = srgb(0x2e2620)
pub const shadow_ink = srgb(0x1c2a44)

// How much of a pixel a shape covers, given how far outside the shape the pixel's center is.
pub fn coverage(distance: F32, pixel_size: F32) -> F32 { saturate(0.5 - distance / pixel_size) }

pub fn distance_to_segment(at: Vec2, from: Vec2, to: Vec2) -> F32 {
  along = saturate((at - from).dot(to - from) / max((to - from).length_squared(), 0.000001))
  (at - from.mix(to, along)).length()
}

// `offset` is measured from the center of the box.
pub fn distance_to_box(offset: Vec2, half_size: Vec2) -> F32 {
  max(offset.x.abs() - half_size.x, offset.y.abs() - half_size.y)
}

// Adds a coat of paint. The result is premultiplied, so draw it with that blend.
pub fn coat(under: Rgba, color: Rgb, alpha: F32) -> Rgba { under.mix(color.opaque(), alpha) }

// The coverage of dashes that are `length` long, and begin every `period`.
pub fn dashes(along: F32, period: F32, length: F32, pixel_size: F32) -> F32 {
  coverage((fract(along / period) - 0.5).abs() * period - length / 2, pixel_size)
}
