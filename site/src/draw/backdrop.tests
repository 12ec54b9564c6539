import test_tabs { TestColor, wait }
import ../helpers/colors
import ../helpers/picture { Picture }
import ../helpers/steps { choose_street, open_wide }
import ../rules/game { Game }
import ../rules/ground { Surface }
import ../vector { in_cm }

table edge_color(surface: Surface) -> TestColor {
  :curb                     => colors.curb_edge
  :step                     => colors.step_edge
  :door or :wall or :marker => colors.gold
}

test "in every street, each thing that the ball bounces off is drawn where it is" with test_tabs {
  set_time_limit(120s)
  tab = open_wide()
  for street in streets {
    choose_street(tab, street.name)
    wait(2s)
    picture = Picture.above_panel(tab)
    for block in Game(street.layout).blocks {
      // This looks at each side of the face that's toward the middle of the street.
      (low, high) = (in_cm(block.low), in_cm(block.high))
      (y, inward) = if low.y < 500.0 { (high.y, -8.0) } else { (low.y, 8.0) }
      x = (low.x + high.x) / 2.0
      expect picture.shows(edge_color(block.surface), Vector(x, y + inward))
      expect not picture.shows(edge_color(block.surface), Vector(x, y - inward))
    }
  }
}
