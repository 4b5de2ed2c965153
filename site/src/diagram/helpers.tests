// What the tests of arranging share.
import ./point { Point }
import ./shapes { Curve }

// Cuts the curve into `count` pieces, and gives their ends. It doesn't use the board's own formula,
// which is part of what's tested.
pub fn points_on(curve: Curve, count: Int) -> List<Point> {
  List.filled_by(count + 1, i => {
    share = F64(i) / F64(count)
    curve.start.toward(curve.control, share).toward(curve.control.toward(curve.end, share), share)
  })
}
