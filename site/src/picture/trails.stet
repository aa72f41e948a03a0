// Dropped wisps, each drawn as a stalk, and the glow where many have gathered.
import gpu
import graphics { Frame, RenderPass, Texture }
import shading {
  Quad, Rgb, abs, direction, exp, saturate, sin, smoothstep, srgb, transparent, white,
}
import ../wisps { Wisp, Wisps, wisp_life }
import ./paint { Shot, gold, pale_gold }

const copper = srgb(0xf29a3a)
const half_length: F32 = 1.9
const half_width: F32 = 0.2
const falling_ticks: F32 = 14
const glow_radius: F32 = 17

// The GPU's copy of each batch of wisps, by its number.
pub type Trails { buffers: Map<Int, gpu.Buffer<Wisp>> }

pub fn Trails.new() -> Trails { Trails { buffers: Map() } }

// Sends the GPU only the batches that have grown.
pub fn Trails.update(edit self, wisps: Wisps) {
  @buffers.retain((number, _) => number >= wisps.batches[0].number)
  for batch in wisps.batches {
    is_current = (@buffers.get(batch.number)?.size else 0) == batch.wisps.size
    if not is_current { @buffers[batch.number] = gpu.Buffer.of(batch.wisps) }
  }
}

// A small, blurred picture of how thickly the straw lies.
pub fn Trails.render_glow(self, edit frame: Frame, shot: Shot) -> Texture {
  frame.render_to_texture(256, 160, transparent, (edit pass) => {
    pass.camera = shot.view
    for _, buffer in @buffers {
      pass.draw_quads(
        buffer,
        :add,
        wisp => Quad.square(wisp.at, glow_radius),
        (pixel, wisp) => {
          nearness = saturate(1 - (pixel.uv - 0.5).length() * 2)
          white.with_alpha(nearness * nearness * freshness(wisp, shot) * 0.02)
        },
      )
    }
  })
}

pub fn Trails.draw(self, edit pass: RenderPass, glow: Texture, shot: Shot) {
  pass.fill_with_alpha(:add, pixel => {
    thickness = pixel.sample(glow, pixel.uv).r
    gold.mix(copper, 0.5).with_alpha((1 - exp(-thickness * thickness * 2)) * 0.3)
  })

  // A stalk that would be thinner than a pixel is drawn wider and fainter.
  width = max(half_width * 1.5, shot.pixel * 0.8)
  for _, buffer in @buffers {
    pass.draw_quads(
      buffer,
      :alpha,
      wisp => quad_of(wisp, width, shot),
      (pixel, wisp) => {
        offset = (pixel.uv - 0.5) * 2
        shape = saturate(1 - abs(offset.y)) * smoothstep(1, 0.6, abs(offset.x))
        color_of(wisp, shot)
          .with_alpha(saturate(shape * 2.6 * half_width / width) * freshness(wisp, shot))
      },
    )
  }
}

fn height_of(wisp: Wisp, shot: Shot) -> F32 {
  saturate(1 - (shot.time - wisp.dropped) / falling_ticks)
}

fn freshness(wisp: Wisp, shot: Shot) -> F32 {
  age = shot.time - wisp.dropped
  smoothstep(0, 1, age) * smoothstep(wisp_life, wisp_life * 0.25, age)
}

// A falling wisp spins and swings, and is a little larger.
fn quad_of(wisp: Wisp, width: F32, shot: Shot) -> Quad {
  height = height_of(wisp, shot)
  swing = direction(wisp.at.x * 7 + height * 4) * sin(height * 3.14) * 4
  along = wisp.heading.rotate(direction(height * height * 7)) * (1 + height * 0.5)
  Quad {
    center: wisp.at.mix(wisp.from, height * height) + swing,
    across: along * half_length,
    down: along.perpendicular() * width,
  }
}

fn color_of(wisp: Wisp, shot: Shot) -> Rgb {
  own = pale_gold.mix(gold, saturate(wisp.tint * 2 + 0.2)).mix(copper, saturate(wisp.tint * 2 - 1))
  own * (0.64 + sin(wisp.at.y * 91) * 0.26 + height_of(wisp, shot) * 0.7)
}
