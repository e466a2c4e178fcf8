// Turns a press on a chart into a brush if it moves, and into a click if it doesn't.
import widgets/range_slider { Range }
import ./axis { axis_of }
import ./picker
import ./prompts { ClipId }
import ./selection { Selection, whole_axis }
import ./sound { Measure }

// A hand may move this many pixels and still mean a click.
const slack = 4.0

type Press {
  pointer: Int,
  measure: Measure,
  x: F64,
  dot: ClipId?,
  selection_before: Selection,
  is_brushing: Bool = false,
}

var held: Press? = none

// A dot hears a press just before its chart does, and leaves its clip here.
var pressed_dot: ClipId? = none

pub fn press_dot(clip: ClipId) { @pressed_dot = clip }

pub fn press(measure: Measure, event: PointerEvent) {
  dot = @pressed_dot.take()
  if event.button != 0 { return }
  cancel()
  @held = Press { pointer: event.id, measure, x: event.x, dot, selection_before: picker.selection }
}

pub fn move(event: PointerEvent) {
  if edit @held is some(held) and held.pointer == event.id {
    if (event.x - held.x).abs() > slack { held.is_brushing = true }
    if not held.is_brushing { return }

    axis = axis_of(held.measure)
    (from, to) = (axis.value_at(held.x, event.width), axis.value_at(event.x, event.width))
    picker.brush(held.measure, Range { low: min(from, to), high: max(from, to) })
  }
}

// A click picks the dot that it's on, or else clears that chart's brush.
pub fn release(event: PointerEvent) {
  if @held?.pointer != event.id { return }
  ended = @held.take() else return
  if ended.is_brushing { return }

  match ended.dot {
    some(clip) => picker.toggle_clip(clip)
    none => picker.brush(ended.measure, whole_axis(ended.measure))
  }
}

pub fn cancel() {
  if @held.take() is some(ended) { picker.restore(ended.selection_before) }
}
