import ./handlers { Handler }

fn text_of(array: GapArray<u8>) -> Text { (array.before_gap() + array.after_gap()).utf8_lossy() }

// Unlike one that's replayed, this batch may have edits that add and remove nothing.
fn apply(edit array: GapArray<u8>, take batch: List<Edit<u8>>) -> List<Edit<u8>> {
  survey = survey_of(batch, array.size()) else panic("the batch is out of order")
  sweep_reversibly(edit array, plan_sweep(array, survey, batch), batch)
}

test "a batch's reverse puts back what it removed, and has that batch as its own reverse" {
  var array = GapArray<u8>.new("abcdef", 16, Handler<u8>.copies_of('_'))
  gap = each(0..=6)
  expect apply(edit array, [:insert(gap, "")]) == [] and array.gap_start == gap

  undo = apply(edit array, [:delete(0, 3), :delete(3, 3), :insert(4, "XY"), :replace(4, 6, "Z")])
  expect text_of(array) == "dXYZ"
  expect undo == [:replace(0, 0, "abc"), :replace(1, 3, ""), :replace(3, 4, "ef")]

  redo = replay_batch(edit array, undo)
  expect text_of(array) == "abcdef"
  expect redo == [:replace(0, 3, ""), :replace(4, 4, "XY"), :replace(4, 6, "Z")]
}
