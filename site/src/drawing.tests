import ./layout { chart_around }
import ./helpers { march }
import ./model { Day, Desk, Seat }

type PhoneWidth = Int where 0 <= it < 640

test "a close-up has room across for any two cards that are wanted" (
  desks: [Desk; 5],
  center: Seat,
  day: Day,
  pixels: PhoneWidth,
) {
  org = model.org_of(desks)
  cards = chart_around(org, org.person(center), march(day)).cards
  for card in cards {
    aim = close_up([card, cards[0]], pixels)
    expect [card, cards[0]].all(it => 2 * (it.x - aim.x).abs() + card_width < aim.width)
  }
}
