// How posts and tools look. Offsets are in cells, measured from the center of each.
import shading { Rgba, Vec2, Vec3, modulo, rgb, saturate, smoothstep, sqrt, vec2, white }
import ./cost { stripe_spacing }
import ./gloss { glint, toward_lamp }

pub const post_reach: F32 = 2.6
const post_radius: F32 = 1.6

// A pearl-headed pin, with a shadow around it.
pub fn post(offset: Vec2, pixel_size: F32) -> Rgba {
  across = offset / post_radius
  normal = Vec3.of(across, sqrt(saturate(1 - across.length_squared()))).normalize_or_zero()
  cover = smoothstep(pixel_size, -pixel_size, offset.length() - post_radius)
  pearl = rgb(0.8, 0.88, 1) * (0.4 + 0.8 * saturate(normal.dot(toward_lamp))) + glint(normal)
  (pearl * cover).with_alpha(max(cover, 0.8 * smoothstep(post_reach, post_radius, offset.length())))
}

// The comb's teeth, which point along x, or else the rim of a round tool.
pub fn cursor(offset: Vec2, radius: F32, is_comb: Bool, pixel_size: F32) -> Rgba {
  from_tooth = modulo(offset.y + stripe_spacing / 2, stripe_spacing) - stripe_spacing / 2
  teeth = vec2(max(offset.x.abs() - 2, 0), from_tooth).length() - 0.45
  comb = max(min(teeth, (offset.x - 2).abs() - 0.5), offset.y.abs() - radius + 3)
  outside = if is_comb { comb } else { (offset.length() - radius).abs() - 0.15 }
  (white * smoothstep(pixel_size, -pixel_size, outside)).with_alpha(smoothstep(0.9, 0, outside))
}
