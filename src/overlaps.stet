// Yes-or-no questions about where a ring lies. The answers are exact, however thin its area.
import ./globe { Place }
import ./layers { Layers }
import ./loops { Loop }
import ./rings { Ring }
import ./sides

// The ring that's asked about comes before the others.
const asked: Size = 0

fn layers_of(corners: [Place], others: [List<Place>]) -> Layers {
  Layers.new([Ring { corners }] + others.map(other => Ring { corners: other }))
}

// Returns whether some place beside these edges `is_wanted`, given the rings that it's within.
fn is_any_beside(layers: Layers, followed: Loop, is_wanted: fn([Size]) -> Bool) -> Bool {
  followed.edges.any(edge => {
    var is_found = false
    sides.each_piece(layers, edge, (_, _, stacks) => {
      if stacks.any(stack => is_wanted(stack.outlines)) { is_found = true }
    })

    is_found
  })
}

pub fn has_area(corners: [Place]) -> Bool {
  layers = layers_of(corners, [])
  is_any_beside(layers, layers.loops[asked], within => within.has(asked))
}

// Returns whether some area is within both this ring and one of the others.
pub fn shares_area(corners: [Place], others: [List<Place>]) -> Bool {
  layers = layers_of(corners, others)
  layers.loops.any(followed => {
    is_any_beside(layers, followed, within => within.has(asked) and within.size > 1)
  })
}

// Returns whether one of this ring's edges runs through the other's area, or along its side.
pub fn runs_into(corners: [Place], other: [Place]) -> Bool {
  layers = layers_of(corners, [other])
  is_any_beside(layers, layers.loops[asked], within => within.any(ring => ring != asked))
}
