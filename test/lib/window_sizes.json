{
  "about": "The windows that the page tests and the scripts try. They lie on each side of the limits in site/narrow.css, or come from bug reports.",
  "fitting_widths": [320, 480, 620, 621, 800, 801, 1100, 1101],
  "fitting_heights": [320, 500, 501, 900],
  "hints": [
    [320, 320], [320, 501], [620, 500], [620, 501], [621, 320], [621, 622], [1100, 1101],
    [1101, 320], [1920, 320]
  ],
  "controls_by_mouse": [
    [320, 320], [320, 480], [620, 500], [621, 501], [683, 325], [915, 340], [1101, 320],
    [1101, 560], [1280, 500], [1366, 650]
  ],
  "controls_by_touch": [[320, 320], [320, 501], [390, 700], [621, 320], [801, 501], [844, 390]]
}
