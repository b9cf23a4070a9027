import json

test "choices that an earlier page kept have a step for each saved unit" {
  expect json.decode<Choices>(`{"rescued":[7,3]}`).steps() == [:save(7), :save(3)]
}

test "a rule that kept choices leave out has its default" {
  expect json.decode<Choices>(`{"setup":{"seed":7,"haste":80}}`)
    == Choices().with_setup(Setup { seed: 7, haste: 80 })
}

test "the steps are kept in order, until no unit is saved" {
  choices = Choices().with_saved([7, 3]).with_taken_back(7).with_saved([7, 5])
  expect choices.steps() == [:save(7), :save(3), :take_back(7), :save(7), :save(5)]
  expect json.decode<Choices>(json.encode(choices)) == choices
  expect choices.with_taken_back(3).with_taken_back(5).with_taken_back(7) == Choices()
}

// The rules come first in the text, and the two lists last.
fn lists_written(choices: Choices) -> Text { json.encode(choices).cut_text("]}},").1 else "" }

test "until a take-back, just the saved units are written" {
  expect lists_written(Choices().with_saved([7, 3]).with_saved([5]))
    == `"rescued":[7,3,5],"history":[]}`
}

test "a unit that's taken back leaves the list of saved units, and every step is written" {
  choices = Choices().with_saved([7, 3, 5]).with_taken_back(3)
  steps = `{"save":7},{"save":3},{"save":5},{"take_back":3}`
  expect lists_written(choices) == "\"rescued\":[7,5],\"history\":[{steps}]}"
  expect lists_written(choices.with_saved([3]))
    == "\"rescued\":[7,5,3],\"history\":[{steps},\{\"save\":3}]}"
}

test "the steps have a take-back from the first one, until no unit is saved" {
  choices = Choices().with_saved([7, 3])
  expect not choices.steps_have_take_back()
  expect choices.with_taken_back(7).with_saved([7]).steps_have_take_back()
  expect not choices.with_taken_back(7).with_taken_back(3).steps_have_take_back()
}
