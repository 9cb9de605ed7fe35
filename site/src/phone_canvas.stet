// Measures the chart's canvas on a phone, and keeps the page at the chart when the phone is turned.
import page
import ./close_up { Canvas, Pixels }
import ./screen

pub helper measure_canvas() {
  pub var canvas: Canvas? = none  // This is none on a desktop.
  var was_mid_screen = false

  task measure {
    restart on screen.is_phone

    @canvas = none
    if screen.is_phone {
      await page.watch_rect("#chart .canvas", box => take_measure(box else return))
    }
  }

  fn take_measure(box: page.Rect) {
    now = canvas_of(box) else return
    stay_at_chart(box, has_turned: @canvas is some(before) and before.width != now.width)
    @canvas = now
  }

  // Turning the phone moves the chart down or up the page. If it was across the middle of the
  // screen, the reader was looking at it, so the page goes after it.
  fn stay_at_chart(box: page.Rect, has_turned: Bool) {
    if has_turned and @was_mid_screen {
      Window.scroll_to("chart")
    } else {
      @was_mid_screen = box.y < F64(screen.height) / 2.0 < box.y + box.height
    }
  }
}

fn canvas_of(box: page.Rect) -> Canvas? {
  Canvas {
    width: try Pixels.of(try box.width.to_int()),
    height: try Pixels.of(try box.height.to_int()),
  }
}
