// The shadows of clouds drift over the map. The clouds aren't drawn, since they'd hide it.
import graphics { RenderPass }
import shading { noise, rgb, smoothstep, step, vec2, white }
import ./relief { distance_off_map }

pub fn draw_cloud_shadows(edit pass: RenderPass, time: F32) {
  pass.fill_with_alpha(:multiply, pixel => {
    at = pixel.position_2d()
    blown = (at - vec2(0.7, 0.25) * time).rotate(vec2(0.8, 0.6))
    cloud =
      noise(blown * 0.05) + noise(blown * 0.14 + time * 0.02) * 0.35 + noise(blown * 0.4) * 0.1
    white.mix(rgb(0.76, 0.8, 0.88), smoothstep(0.92, 1.1, cloud) * step(distance_off_map(at), 0))
      .opaque()
  })
}
