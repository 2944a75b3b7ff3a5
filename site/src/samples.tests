import ./rules/advice { advise }

test "each sample leaves something to test" {
  advice = advise(Sample.all[each(0..Sample.all.size)].call())
  expect advice.asked() is not none
}
