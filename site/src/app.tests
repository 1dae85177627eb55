// The other tests of the page are in page_tests/, with a file for each subject.
import test_tabs
import ./page_tests/helpers { hatched, picture }

with test_tabs

test "nothing that's pressed at random upsets the page" {
  set_time_limit(120s)
  tab = hatched(:laptop)
  tab.run_random_steps(25)
  expect tab.count(picture) == 1
}
