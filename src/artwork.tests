import ./helpers/pictures { picture, sketch }

fn two_layers() -> Artwork {
  layers: List<Layer> = [
    Layer { name: "Sky", grid: picture("aa.|aa.") },
    Layer { name: "Layer 3", grid: picture("...|.bb") },
  ]
  Artwork { width: 3, height: 2, layers, stamps: [] }
}

test "an upper layer covers a lower one, unless it's hidden" {
  var artwork = two_layers()
  expect sketch(artwork.flattened()) == "aa.|abb"
  artwork.layers[1].is_visible = false
  expect sketch(artwork.flattened()) == "aa.|aa."
}

test "a new layer is blank, and has a name of its own" {
  var artwork = two_layers()
  artwork.add_layer(1)
  expect artwork.layers.map(layer => layer.name).join(",") == "Sky,Layer 4,Layer 3"
  expect artwork.flattened() == two_layers().flattened()
}

test "resizing keeps the top left of every layer" {
  artwork = two_layers().resized(2, 3)
  expect sketch(artwork.layers[0].grid) == "aa|aa|.."
  expect sketch(artwork.layers[1].grid) == "..|.b|.."
}
