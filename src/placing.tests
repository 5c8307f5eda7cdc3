test "a name that's too long for its suffix is cut to fit, between characters" {
  expect name_to_try("a".repeat(255), 0).size == 255
  expect name_to_try("é".repeat(127), 1) == "{"é".repeat(123)}.rescued"
  expect name_to_try("a".repeat(255), 12) == "{"a".repeat(244)}.rescued-12"
}
