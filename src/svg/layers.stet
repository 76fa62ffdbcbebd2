// The ink, the paint and the wheels are each defined once, and then shown on the stage and in the
// lens.

// The definition goes in <defs>. The layers show it, from the bottom one up.
pub data Artwork { definition: Text, layers: List<Layer> }

// Shows the group that has this id, and hands it these attributes. A group that's given no width
// has its own, and only those are magnified.
pub data Layer { id: Text, attributes: Text = "", width: Width? = none }

// How wide a line looks, in pixels, whatever the zoom.
pub data Width { on_stage: F64, in_lens: F64 }

// Returns the width with an edge on each side.
pub fn Width.with_edges(self, edge: F64) -> Width {
  Width { on_stage: @on_stage + 2.0 * edge, in_lens: @in_lens + 2.0 * edge }
}

pub fn on_stage(layers: [Layer]) -> Text { show(layers, width => width.on_stage) }

pub fn in_lens(layers: [Layer], zoom: F64) -> Text { show(layers, width => width.in_lens / zoom) }

fn show(layers: [Layer], stroke_width: fn(Width) -> F64) -> Text {
  uses = layers.map(layer => {
    width = layer.width.map(given => " stroke-width='{stroke_width(given)}'") else ""
    "<use href='#{layer.id}'{layer.attributes}{width}/>"
  })

  uses.join("\n")
}
