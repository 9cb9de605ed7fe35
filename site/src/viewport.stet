// The box in which the chart is panned and zoomed.
import extra/zoomable { Zoom, Zoomable }
import ./asking
import ./close_up { cards_to_show, fit, zoom_to }
import ./drawing { Frame }
import ./layout { Chart }
import ./phone_canvas { measure_canvas }
import ./screen

// This is Zoomable's own limit. A large chart's close-up can be past it, and then the limit is
// raised to allow one more press of the zoom button, which doubles the scale.
const usual_most_scale = 8.0

pub view Viewport(chart: Chart, frame: Frame, children: view()) {
  var zoom = Zoom()
  live phone = measure_canvas()
  live wanted = cards_to_show(chart, asking.told, asking.requester.id)
  live opening_zoom = @phone.canvas.map(canvas => zoom_to(@wanted, frame, canvas)) else Zoom()

  // The reader's own zoom outlasts an edit that changes only what those cards say.
  live wanted_positions = @wanted.map(card => (card.x, card.y))

  task reset_zoom {
    restart on asking.center.id, frame, @wanted_positions, @phone.canvas

    @zoom = @opening_zoom
  }

  <div
    class="canvas"
    class.phone={screen.is_phone}
    style.--width={frame.width}
    style.--height={frame.height}
    style.--fit={@phone.canvas.map(canvas => fit(frame, canvas))}
  >
    <Zoomable
      label="Organization chart"
      fills={screen.is_phone}
      most={max(usual_most_scale, 2.0 * @opening_zoom.scale)}
      zoom={edit @zoom}
    >
      <div class="fitted"><div class="sheet">children()</div></div>
    </Zoomable>
  </div>
}
