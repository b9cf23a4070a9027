import json

test "choices that an earlier page kept have a step for each saved unit" {
  expect json.decode<Choices>(`{"rescued":[7,3]}`).steps() == [:save(7), :save(3)]
}

test "a rule that kept choices leave out has its default" {
  expect json.decode<Choices>(`{"setup":{"seed":7,"haste":80}}`)
    == Choices().with_setup(Setup { seed: 7, haste: 80 })
}

test "the steps are kept in order, until no unit is saved" {
  choices = Choices().with_saved([7, 3]).with_taken_back(7).with_saved([7, 5])
  expect choices.steps() == [:save(7), :save(3), :take_back(7), :save(7), :save(5)]
  expect json.decode<Choices>(json.encode(choices)) == choices
  expect choices.with_taken_back(3).with_taken_back(5).with_taken_back(7) == Choices()
}

// That's the only list that an earlier page reads, as it would after a rollback.
test "a unit that's taken back leaves the list of saved units" {
  expect Choices().with_saved([7, 3, 5]).with_taken_back(3).rescued == [7, 5]
}
