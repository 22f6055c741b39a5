import ./verdict

test "every sample has each kind of verdict" {
  for sample in all {
    verdicts = sample.field().map(marks => verdict.judge(marks, sample.field()))
    expect verdicts.any(it => it is :flattered(_))
    expect verdicts.any(it => it is :outclassed(_))
    expect verdicts.any(it => it is :outflanked(_))
  }
}
