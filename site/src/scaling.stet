// Makes points add up to the budget, so that an heir needn't do the sums.
import ../../share/points { Points, budget }

// Keeps the proportions as nearly as whole points allow. Those that lost most by rounding down get
// a point back, so an item never overtakes one that had more. All zeros are spread evenly.
pub fn scale_to_budget(points: [Points]) -> List<Int> {
  weights = points.map(it => if points.all(other => other == 0) { 1 } else { Int(it) })
  total = weights.sum()
  var scaled = weights.map(weight => weight * budget / total)
  positions = List.filled_by(weights.size, at => at)
  by_loss = positions.sorted_by(at => -(weights[at] * budget % total))
  for at in by_loss[..min(by_loss.size, budget - scaled.sum())] { scaled[at] += 1 }
  scaled
}
