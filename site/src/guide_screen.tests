import ../../share/topology { Topology }

test "each picture in the guide makes the target that it's shown under" {
  for target in Target.all {
    expect Topology(recipe(target)).pieces.map(piece => piece.surface()) == [some(target.surface())]
  }
}
