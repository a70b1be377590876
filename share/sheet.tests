test "a sheet holds 40 lines, and a long line counts for each 80 characters" {
  expect lines_used("one\n\nthree\n\n") == 3
  expect lines_used("ż".repeat(80)) == 1 and lines_used("ż".repeat(81)) == 2
  expect lines_used("W".repeat(53)) == 1 and lines_used("W".repeat(54)) == 2
  expect Body.of("line\n".repeat(40)) is not none
  expect Body.of("line\n".repeat(41)) is none
  expect Body.of(" \n") is none
}

// Codes are on paper in every binder, so the way they're worked out mustn't change.
test "a check code is the start of the page's CRC-32" {
  expect check_code("12A", Content { title: "Pożar", body: "Call the dispatcher." }) == "4F3DBF"
}
