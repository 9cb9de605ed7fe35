// The window's size in pixels, and whether it's a phone's.

// These are app.css's 40rem and 72rem, at the usual 16 pixels to a rem. Change them together.
const narrow_below = 40 * 16
const two_columns_from = 72 * 16

// Phones on their sides are lower than this, and laptops are higher.
const short_below = 500

var size = Window.size()
pub live height = @size.1
pub live is_narrow = @size.0 < narrow_below

// A phone on its side is short, and too narrow for the two columns that app.css gives a desktop.
pub live is_phone = @is_narrow or (@height < short_below and @size.0 < two_columns_from)

task follow_window {
  loop {
    await Window.wait_for(["resize"])
    @size = Window.size()
  }
}
