// The river is cut into reaches of equal length, which are numbered from 0 going downstream.
import ./current { Current }
import ./point { Point }

pub const count = 3

// A place beyond either end of the map belongs to the reach at that end.
pub fn index_at(current: Current, place: Point) -> Int {
  (F64(count) * place.x / current.length).to_int_clamped(0, count - 1)
}

pub fn start_x(current: Current, index: Int) -> F64 { x_after(current, F64(index)) }

pub fn middle_x(current: Current, index: Int) -> F64 { x_after(current, F64(index) + 0.5) }

fn x_after(current: Current, reaches: F64) -> F64 { current.length * reaches / F64(count) }
