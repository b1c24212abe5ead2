// The page with and without a GPU. Its other tests are in page/, with a file for each subject.
import shading { vec2 }
import test_tabs { open_tab, wait }
import ./page/colors { colors_near, is_wetsuit, look }
import ./page/helpers { open_lagoon, pass_time, swim_to }

with test_tabs

test "a browser without WebGPU is told so" {
  tab = open_tab("/")
  wait(100ms)
  expect tab.is_visible("This page needs WebGPU.")
}

test "the picture comes back after the GPU is lost, with the diver where they were" {
  set_time_limit(12m)
  tab = open_lagoon()
  swim_to(tab, vec2(130, 20), time: 7s)
  tab.lose_gpu(missing_for: 1s)
  pass_time(tab, 5s)
  look(tab)
  expect colors_near(tab, 130.5, 20.0, 1.0).count(is_wetsuit) >= 12
}
