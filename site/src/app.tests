import test_tabs
import ./testing/steps { dive_into }

with test_tabs

test "nothing breaks under random clicks and keys" {
  set_time_limit(120s)
  dive_into(:uncharted).run_random_steps(40)
}
