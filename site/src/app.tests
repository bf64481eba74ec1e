import test_tabs { css, open_tab }

with test_tabs

test "the page opens on the memory bus, and another board can be chosen" {
  tab = open_tab("/")
  expect tab.count(css(".trace")) == 6
  tab.click("First steps")
  expect tab.texts(css(".pin")) == ["CLK", "CLK", "CMD", "CMD", "DAT", "DAT"]
}

test "a trace is drawn from pad to pad through its bends" {
  tab = open_tab("/")
  tab.click("First steps")
  expect tab.attribute(css("[data-trace=CLK] .copper"), "d")
    == "M8.9 14 L13 14 L16 11 L16 7 L19.5 3.5 L36.5 3.5 L40 7 L40 11 L43 14 L47.1 14"
}

test "the help opens and closes" {
  tab = open_tab("/")
  tab.click("How it works")
  expect tab.is_visible("Why traces wiggle")
  tab.click("Close")
  expect not tab.is_visible("Why traces wiggle")
}

test "the page fits a phone" {
  tab = open_tab("/")
  tab.resize(360, 740)
  expect not tab.overflows_horizontally(css("html"))
}

test "random use never breaks the page" {
  set_time_limit(300s)
  tab = open_tab("/")
  tab.set_frame_rate(5)
  tab.run_random_steps(150)
}
