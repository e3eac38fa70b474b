import ./typing

// app.css changes the layout at the same width.
const wide_window = "(min-width: 1120px)"

pub var is_wide = Window.matches_media(wide_window)

task follow_width {
  loop {
    await Window.wait_for(["resize"])
    if @is_wide == Window.matches_media(wide_window) { continue }
    await typing.finish()
    @is_wide = Window.matches_media(wide_window)
  }
}
