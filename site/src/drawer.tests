const old_file = `{"strokes":[{"label":"bone_1","slice":{"plane":"top","index":0},"size":1,"path":[{"column":5,"row":0}]}]}`

test "a file from before there were locks opens, and its strokes are saved as they were" {
  found = work_in(old_file) else panic("it's sound")
  expect found.locks == [] and found.strokes.map(stroke => stroke.mark(shape).cells) == [[5]]
  expect old_file.contains(json.encode(found.strokes))
}

fn with_lock(lock: Str) -> Text { old_file.replace("}]}]}", `}]}],"locks":[` + lock + "]}") }

test "a lock that's damaged, or doesn't fit the strokes, makes its file damaged" {
  expect work_in(with_lock(`{"bone":"bone_1","runs":[[4,9]]}`))?.locks
    == [Lock { bone: :bone_1, runs: [(4, 9)] }]
  for damaged in [
    `{"bone":"bone_1","runs":[[4,331777]]}`,
    `{"bone":"bone_1","runs":[[-4,9]]}`,
    `{"bone":"bone_1","runs":[[6,9]]}`,
    `{"bone":"bone_2","runs":[[4,9]]}`,
  ] {
    expect work_in(with_lock(damaged)) is none
  }
}
