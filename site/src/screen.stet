// The window's size. A canvas has as many pixels as it covers, so it's painted again when this
// changes.
pub var size = Window.size()

task follow_size {
  loop {
    await Window.wait_for(["resize"])
    @size = Window.size()
  }
}
