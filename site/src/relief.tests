test "the textures are 305 by 184 and 915 by 550" {
  expect grains_width == 305 and grains_height == 184
  expect levels_width == 915 and levels_height == 550
}
