// Draws the lagoon, from far to near.
import browser
import gpu
import graphics { Frame, RenderPass }
import shading { vec2 }
import ../dive { Dive }
import ../life/lagoon { Lagoon }
import ../rules/nutrients { ShelterId, belly_capacity, shelter_limit }
import ./backdrop
import ./barracuda_figure
import ./coral { Stand }
import ./diver_figure
import ./film
import ./fish { Figure }
import ./grass { Blade }
import ./light { Light }
import ./reef { Part }
import ./shadow { Shadow }
import ./specks { Speck }
import ./turtle

// What's kept on the GPU from frame to frame. It can all be made again if the GPU is lost.
pub type Scene {
  blades: gpu.Buffer<Blade>,
  specks: gpu.Buffer<Speck>,
  reefs: List<List<gpu.Buffer<Part>>>,
}

pub fn Scene.new() -> Scene {
  reefs = List.filled_by(shelter_limit, id => reef.plan(id).map(row => gpu.Buffer.of(row)))
  Scene { blades: grass.blades(), specks: specks.scatter(), reefs }
}

pub fn Scene.draw(self, canvas: HTMLCanvasElement, dive: Dive) {
  var frame = Frame(canvas)
  (lagoon, view) = (dive.lagoon, dive.camera.view())
  lighting = dive.light(view.size.y / F32(frame.height))
  figures = figures_of(lagoon)
  picture = frame.render_to_texture(frame.width, frame.height, shading.transparent, (edit pass) => {
    pass.camera = view
    @draw_seabed(edit pass, lagoon, lighting)
    turtle.draw(edit pass, lighting)
    draw_shadows(edit pass, lagoon, figures)
    @draw_layers(edit pass, lagoon, figures, lighting)

    // Neither coral nor a school may hide it.
    if lagoon.torch_host() is some(host) { diver_figure.draw_hung_torch(edit pass, host, lighting) }

    draw_shafts(edit pass, lighting)
    barracuda_figure.draw(edit pass, lagoon.barracuda, lighting)
    diver_figure.draw(edit pass, lagoon.diver, lagoon.torch_hung_on is none, lighting)
    dive.motes.draw(edit pass, lighting)
    specks.draw(edit pass, @specks, F32(lagoon.habitat.ledger.water), lagoon.diver.at, lighting)
    if dive.tagged is some(id) { fish.draw_ring(edit pass, lagoon.snappers[id].at, lighting) }
  })

  film.develop(frame, picture)
}

fn Scene.draw_seabed(self, edit pass: RenderPass, lagoon: Lagoon, lighting: Light) {
  meadow = grass.meadow_of(lagoon.habitat.ledger)
  wake = lagoon.diver.at + vec2(0, 7)
  pass.fill(pixel => {
    at = pixel.position_2d()
    backdrop.color_at(at, grass.thickness_at(meadow, at), lighting)
  })

  pass.draw_quads(
    @blades,
    :alpha,
    blade => blade.quad(meadow, wake, lighting),
    (pixel, blade) => blade.color_at(pixel, lighting),
  )
}

// The fish, from far to near.
fn figures_of(lagoon: Lagoon) -> List<Figure> {
  bellies = lagoon.habitat.ledger.bellies
  lagoon.snappers
    .map(snapper => Figure(snapper, F32(bellies[snapper.id]) / F32(belly_capacity)))
    .sorted_by(figure => figure.foot_y)
}

fn draw_shadows(edit pass: RenderPass, lagoon: Lagoon, figures: [Figure]) {
  var shadows = lagoon.habitat.shelters.map(place => {
    size = vec2(1.35, 0.62) * place.radius(lagoon.habitat.coral(place.id))
    Shadow { at: place.at + vec2(0.5, 0.8), size, darkness: 0.9 }
  })

  shadows.push(barracuda_figure.figure_of(lagoon.barracuda).shadow())
  shadows.push(diver_figure.shadow(lagoon.diver))
  shadows.append(figures.map(figure => figure.shadow()))
  pass.draw_quads(
    gpu.Buffer.of(shadows),
    :multiply,
    shadow => shadow.quad(),
    (pixel, shadow) => shadow.tint_at(pixel).opaque(),
  )
}

// One row of a reef, which hides the fish that are behind `foot_y`.
data Layer { foot_y: F32, shelter: ShelterId, row: Int }

fn layers_of(lagoon: Lagoon) -> List<Layer> {
  var layers = List<Layer>()
  for place in lagoon.habitat.shelters {
    for row, offset in reef.row_offsets {
      foot_y = place.at.y + offset * place.scale()
      layers.push(Layer { foot_y, shelter: place.id, row })
    }
  }

  layers.sorted_by(layer => layer.foot_y)
}

fn Scene.draw_layers(
  self,
  edit pass: RenderPass,
  lagoon: Lagoon,
  figures: [Figure],
  lighting: Light,
) {
  var drawn = 0
  for layer in layers_of(lagoon) {
    behind = figures.partition_point(figure => figure.foot_y < layer.foot_y)
    fish.draw(edit pass, figures[drawn..behind], lighting)
    drawn = behind
    stand = Stand(lagoon.habitat, layer.shelter)
    coral.draw(edit pass, @reefs[layer.shelter][layer.row], stand, lighting)
  }

  fish.draw(edit pass, figures[drawn..], lighting)
}

fn draw_shafts(edit pass: RenderPass, lighting: Light) {
  color = lighting.palette.sun * 0.3 + lighting.palette.shallows * 0.3
  pass.fill_with_alpha(:add, pixel => {
    at = pixel.position_2d()
    (color * lighting.shafts(at) + lighting.torch.beam(at)).opaque()
  })
}
