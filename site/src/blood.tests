fn accepted(preset: Preset, order: BloodType) -> Text {
  substitutions = preset.substitutions()
  BloodType.all
    .filter(unit => substitutions.allows(unit, order))
    .map(unit => "{unit.label}")
    .join(" ")
}

test "the plasma-compatible table, row by row" {
  expect BloodType.all.map(order => accepted(:plasma, order)) == [
    "O+ O− A+ A− B+ B− AB+ AB−",
    "O− A− B− AB−",
    "A+ A− AB+ AB−",
    "A− AB−",
    "B+ B− AB+ AB−",
    "B− AB−",
    "AB+ AB−",
    "AB−",
  ]
}

test "the other presets" {
  expect accepted(:same_type, :a_pos) == "A+"
  expect accepted(:any_group, :ab_neg) == "O− A− B− AB−"
  expect accepted(:any_group, :b_pos) == "O+ O− A+ A− B+ B− AB+ AB−"
  expect accepted(:anything, :o_neg) == "O+ O− A+ A− B+ B− AB+ AB−"
}

test "allowing a substitution doesn't allow its reverse" {
  var substitutions = Preset.same_type.substitutions()
  substitutions.set(:o_neg, :a_pos, true)
  expect substitutions.allows(:o_neg, :a_pos) and not substitutions.allows(:a_pos, :o_neg)
  substitutions.set(:o_neg, :a_pos, false)
  expect substitutions == Preset.same_type.substitutions()
}
