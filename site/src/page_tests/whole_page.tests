// The guide, a browser without WebGPU, and random use.
import test_tabs { open_tab }

with test_tabs

test "a browser without WebGPU is told what's missing" {
  expect open_tab("/").is_visible("The map needs a browser that has WebGPU.")
}
