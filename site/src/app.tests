import test_tabs { open_tab }

with test_tabs

test "nothing that's clicked or typed at random makes the page panic" {
  set_time_limit(240s)
  tab = open_tab("/")
  tab.set_reduced_motion(true)
  tab.run_random_steps(50)
}
