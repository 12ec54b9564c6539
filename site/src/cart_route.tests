import ./rules/fixtures { empty_street }
import ./rules/game { Layout }
import ./rules/traffic { Timetable }
import ./rules/units { meter }

test "a cart is in the street exactly while play is paused, and the lanes take turns" {
  var game = Game(Layout { ..empty_street, timetable: Timetable { first: 120, gap: 200 } })
  for tick in 0..750 {
    cart = cart_in_view(game, [10 * meter, 20 * meter])
    y = cart?.position.y else -1000.0
    expect (-85.0 <= y < 1085.0) == game.is_paused()
    if cart is some(seen) {
      expect seen.position.x == if tick < 410 { 1000.0 } else { 2000.0 }
    }

    _ = game.advance(:line_up)
  }
}

test "the cart goes round children who are frozen in its way" {
  children = [Vector(1000.0, each(250.0, 500.0, 750.0)), Vector(1150.0, 450.0)]
  expect Route.avoiding(children, 1000.0).clearance(children) > 100.0
}
