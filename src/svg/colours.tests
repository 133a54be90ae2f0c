test "a colour is dark if it's under 128" {
  expect tone_of(
    each("#7f7f7f", "#777", "#F00", "#00d900", " RGB( 0, 217 ,0)", "rgb(49% 49% 49%)", "Navy")
  ) == :dark
  expect tone_of(
    each("#808080", "#888", "#0F0", "#00db00", "rgb(0,219,0)", "rgb(50%,50%,50%)", "#fffffe")
  ) == :light
  expect tone_of(each("#fff", "#FFFFFF", "white", "rgb(300,255,100%)")) == :white
}

test "the basic names are as dark as their colours" {
  dark = Basic.all.filter(basic => tone_of(basic.name) == :dark).map(basic => basic.name)
  expect dark.join(" ") == "black maroon red purple fuchsia green olive navy blue teal"
}

test "other colours aren't guessed at" {
  expect tone_of(
    each(
      "",
      "orange",
      "transparent",
      "#0000",
      "#00000080",
      "#+12",
      "#ggg",
      "rgb(0,0)",
      "rgb(0,0,0,0.5)",
      "rgb(0 0 0 / 50%)",
      "rgba(0,0,0,1)",
      "hsl(0,0%,0%)",
      "rgb(nan,0,0)",
      "rgb(0,0,0",
    )
  ) is none
}
