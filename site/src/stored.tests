import ./chart_file
import ./helpers { small_org }
import ./model { Desk, Rota }

test "whatever the browser is given to save opens from a file" (desks: [Desk; 5], rota: Rota) {
  chart = model.org_of(desks, rota: rota)
  untouched = each(small_org(), chart)
  expect chart_file.parse_either(json.encode(to_save(chart, untouched)), untouched) == chart
}
