test "the clock runs from 10 pm, through midnight, to 6 am" {
  expect [0, 17, 359, 360, 545, 1440].map(tick => clock(tick))
    == ["10:00 pm", "10:05 pm", "11:59 pm", "12:00 am", "1:01 am", "6:00 am"]
}

test "a temperature is rounded down to a tenth of a degree" {
  expect [6_000_000, 99_999, -1, -2_000_000, -2_000_001].map(it => degrees(it))
    == ["6.0°", "0.0°", "−0.1°", "−2.0°", "−2.1°"]
}

test "a whole number of degrees needs no tenths" {
  expect [-3, 0, 1].map(it => whole_degrees(it * degree)) == ["−3°", "0°", "1°"]
}
