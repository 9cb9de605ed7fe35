pub var width = Window.size().0
pub live is_narrow = @width < 640

task follow_window {
  loop {
    await Window.wait_for(["resize"])
    @width = Window.size().0
  }
}
