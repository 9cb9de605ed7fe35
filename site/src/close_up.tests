import ./layout { chart_around }
import ./helpers { march }
import ./model { Day, Desk, Seat }

type PhoneSize = Int where 45 <= it < 1152

test "a close-up has room above the buttons for any two cards that are wanted" (
  desks: [Desk; 5],
  center: Seat,
  day: Day,
  width: PhoneSize,
  height: PhoneSize,
) {
  org = model.org_of(desks)
  cards = chart_around(org, org.person(center), march(day)).cards
  for card in cards {
    aim = aim_at([card, cards[0]], Canvas { width, height })
    expect [card, cards[0]].all(it => 2 * (it.x - aim.x).abs() + card_width < aim.width)
    for it in [card, cards[0]] {
      (top, foot) = (it.y - card_height / 2, it.y + card_height / 2)
      expect height / 2 + (top - aim.y) * width / aim.width >= 0
      expect height / 2 + (foot - aim.y) * width / aim.width <= height - buttons_height
    }
  }
}
