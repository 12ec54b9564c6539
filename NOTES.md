# Notes

## Open questions
- What is the ball's "visible path"? Here it's the dotted line, which ends where the ball next bounces or stops. That's why rebounds fool defenders.
- Should defenders allow for a cart that's about to come? Here they don't.
- Should a cart stop the ball? Here the ball rolls under it.

## Rules that must always hold
- During a pause, no child moves or touches the ball, and the ball keeps rolling.
- Each defender chases the earliest point that they could reach on the visible path.
- A goal counts once, when the whole ball crosses between the markers.
- The player touches the ball only as a foot comes forward.

## Other rules
- An attempt ends when a defender reaches the ball, or the whole ball crosses the line outside the markers.
- A defender who can reach no point of the path runs to its end. Defenders needn't wait for a foot to come forward.
- Children run over curbs and steps, and don't block each other.
- A door gives the liveliest rebound, then a curb, a step, a marker and a wall.
- Carts keep a timetable, and swerve round frozen children where there's room. One overlaps a child who froze in the mouth of its lane.
- Near the ball, the player's run bends to meet it.
- While a kick is held, the child follows the ball, and time slows once they're near it. A kick may be aimed during a pause.
- A kick that's let go waits for a foot for one second of play, and is then dropped.
- Leaving the window takes a break, which stops the ball too and drops a held kick.
- Every street is open from the start, and the page opens at the first without a goal.
- Stars add up over several goals, and are saved in the browser. A demo wins nothing.
