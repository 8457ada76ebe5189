const usual: List<Answer> = [:no_pets, :no_smoking, :weekly_guests, :quiet_by_ten]

test "every question needs an answer" {
  expect is_complete(usual)
  skipped = each(0..4)
  expect not is_complete(usual[..skipped] + usual[skipped + 1..])
}

test "only pets can have several answers, and none can be given twice" {
  expect is_complete([:cats, :dogs, :no_smoking, :weekly_guests, :quiet_by_ten])
  expect not is_complete([:cats, :cats, :no_smoking, :weekly_guests, :quiet_by_ten])
  extra: Answer = each(:cats, :no_pets, :smoking_outside, :daily_guests, :no_quiet_hours)
  expect not is_complete(usual + [extra])
}

test "a new answer replaces just the ones that contradict it" {
  expect with_answer([:no_pets, :no_smoking], :cats) == [Answer.cats, :no_smoking]
  expect with_answer([:cats], :dogs) == [Answer.cats, :dogs]
  expect with_answer([:cats, :dogs], :no_pets) == [Answer.no_pets]
  expect with_answer([:no_smoking], :smoking_indoors) == [Answer.smoking_indoors]
}

test "changing answers never leaves them incomplete" (changes: List<Answer>) {
  var answers = usual
  for chosen in changes { answers = with_answer(answers, chosen) }
  expect is_complete(answers)
}
