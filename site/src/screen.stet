var size = Window.size()
pub live height = @size.1
pub live is_narrow = @size.0 < 640

// A phone on its side is short, and too narrow for the two columns that app.css gives a desktop.
pub live is_phone = @is_narrow or (@height < 500 and @size.0 < 1152)

task follow_window {
  loop {
    await Window.wait_for(["resize"])
    @size = Window.size()
  }
}
