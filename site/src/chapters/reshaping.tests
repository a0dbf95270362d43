import test_tabs { css }
import ./reading { curve, open_still, passes }

with test_tabs

// A cycloid that lifts h in time t peaks at a speed of 2h/t and an acceleration of 2πh/t².
test "the charts show the first cam's lift, speed and acceleration" {
  tab = open_still()
  expect tab.texts(css("#reshaping .summary"))
    == ["always 20 mm", "peak 160 mm/s", "peak 2.01 m/s²"]
  lift = curve(tab, "#reshaping .chart-lift")
  expect passes(lift, 45.0, 10.0) and passes(lift, 150.0, 20.0) and passes(lift, 270.0, 0.0)
  speed = curve(tab, "#reshaping .chart-speed")
  expect passes(speed, 45.0, 160.0) and passes(speed, 210.0, -120.0)
  acceleration = curve(tab, "#reshaping .chart-acceleration")
  expect passes(acceleration, 22.5, 2.01) and passes(acceleration, 180.0, -1.13)
}
