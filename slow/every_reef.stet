// Surveys every uncharted reef that the page can offer, which panics if the pilot finds no way
// through one. It takes minutes, so run it by hand after changing the physics, the pilot or the
// rock:
//
//     stet build slow/every_reef.stet && tmp/every_reef
import parallel
import /site/src/rules/chart { Chart }
import /site/src/rules/waters { uncharted_reefs }

fn main() {
  seeds = List.filled_by(uncharted_reefs, i => i + 1)
  pars = parallel.map(seeds, seed => Chart.survey(:uncharted, seed).par())
  Console.print("The pilot found a way through all {pars.size} uncharted reefs.")
}
