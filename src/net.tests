import ./samples { block, slit_net, surface_of }

test "a net has a plan for each box, in order" {
  net = Net.of(slit_net(), surface_of("1x2x3"), surface_of("1x1x5"))
  expect "{net.first.box} {net.second.box}" == "1x2x3 1x1x5"
  expect net.first.folding != net.second.folding
}

test "a slit is needless if both boxes can do without it" {
  expect not has_needless_slit(slit_net(), surface_of("1x1x5"), surface_of("1x2x3"))
  expect has_needless_slit(block(true), surface_of("1x1x2"), surface_of("1x1x2"))
  expect not has_needless_slit(block(false), surface_of("1x1x2"), surface_of("1x1x2"))
}
