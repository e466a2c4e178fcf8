import json

fn after(changes: [Change]) -> Takes {
  var takes = Takes()
  for change in changes { _ = takes.apply(change) }
  takes
}

fn log(pitch: Int) -> Change { :log(Sound { pitch }) }

fn numbers(takes: Takes) -> List<Size> { takes.logged.map(it => it.number) }

test "a new take goes into use, and any take can be put back" {
  original = Sound { pitch: 22 }
  expect after([]).sound_in_use(original) == original
  expect after([log(14), log(3)]).sound_in_use(original).pitch == 3
  expect after([log(14), log(3), :use(2)]).sound_in_use(original).pitch == 14
  expect after([log(14), :use(1)]).sound_in_use(original) == original
  expect not after([log(14)]).allows(:use(3)) and not after([]).allows(:use(0))
}

test "a take that's in use, or the original, can't be deleted" {
  takes = after([log(14), log(3)])
  expect [1, 2, 3, 4].map(number => takes.allows(:delete(number))) == [false, true, false, false]
}

test "the other takes keep their numbers, and the next is one above the highest" {
  expect numbers(after([log(1), log(2), :delete(2), log(3)])) == [3, 4]
  expect numbers(after([log(1), log(2), :use(2), :delete(3), log(3)])) == [2, 3]
  expect after([log(1), :use(1), :delete(2)]).is_untouched()
}

test "a signed-off clip's takes stay as they are until that's withdrawn" {
  change = each(log(9), Change.use(1), Change.delete(2))
  expect after([log(1), log(2), :sign_off, change, :withdraw]) == after([log(1), log(2)])
  expect after([log(1), log(2), :sign_off, :withdraw, change]) != after([log(1), log(2)])
}

test "saved takes read back, unless they break the rules" {
  takes = after([log(1), log(2), :delete(2), :sign_off])
  expect json.try_decode<Takes>(json.encode(takes)) == takes
  expect json.try_decode<Takes>(`{"in_use":2}`) is none
  expect json.try_decode<Takes>(`{"logged":[{"number":1,"sound":{}}]}`) is none
}
