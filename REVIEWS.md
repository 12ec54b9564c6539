# Reviews

Since these were written, bugs 1 and 2 of each review have been fixed, and so has the held key that took a kick's aim from the mouse. The other findings stay as built.

## 2027-01-09, of 37a5a1f

I played the built page in headless Chromium, with keys, a mouse and fingers, at eleven sizes. I tried late and double presses, both mouse buttons let go off the street, keys and a mouse after a finger, other keyboard layouts, a damaged tally, a full store, and an attempt of a minute. I also made about 24,000 random moves on the page, among demos, breaks and practice, and played 14,000 random games by the rules alone, with 22,000 stops. Those showed no panic, no miscounted goal, and no stop that moved the ball or counted twice. Touch and the layouts were emulated, and no other browser was tried.

### Bugs, worst first

**1. On an upright phone, a late tap on Kick or Stop throws away the goal's replay.**
- Input: on a touch screen of 390x800, kick off in Pudding Lane and drag straight up for a sprint, which scores in 6 touches. About 0.2 s after the goal, tap the middle of where Kick was. Stop does the same, and so does Kick at 360x640.
- Right answer: the tap does nothing, and the goal is replayed. SPEC.md says that each goal is, and README.md that for 0.6 s "a late kick doesn't skip the result".
- What it did: it took the tap for **Play on from here**, and went to "Ready to play on", as practice from the kickoff. The diagram never showed, and can't be got back. The goal stayed counted.
- Likewise at 800x360, where a late tap on the lower edge of Kick held the replay still at moment 508 of 576. And with a mouse at 1280x720, a click at (61, 678) within 0.1 s of a tackle pressed **Try again**, which lost the result and its diagram.

**2. On a Colemak keyboard, steering down with WASD starts the attempt over. On Dvorak, X doesn't stop the ball.**
- Input: with Colemak, dribble in Pudding Lane with the key in D's place, and then press the one in S's place (`key` "r", `code` "KeyS").
- Right answer: the child turns down the screen, since the help offers WASD and the other key steered by its place. Going by the letters is no way round, as the letter D does nothing.
- What it did: it threw away the attempt, with its 4 touches, and kicked off a new one.
- Input: with Dvorak, hold Right for a second, and then hold the letter X too for two more (`key` "x", `code` "KeyB").
- Right answer: the ball is stopped, with 4 touches. The help and README.md name the X key, just as they name R, which does go by its letter.
- What it did: the dribble went on, to 6 touches. The key that stops the ball is the letter Q, and nothing says so.

**3. A right-click on the Kick button leaves a kick held, with no button down.**
- Input: on a laptop with a touch screen, kick off and touch the street once, so that Kick shows. Click Kick with the right mouse button, let go, and point up the street.
- Right answer: the click is a stop, as README.md says of the right button, or else does nothing. Once it's let go, the mouse leads the child.
- What it did: it began to aim a kick, and was still aiming 3 s later, with time slowed and the child not dribbling. Another right-click ended it.

### For the owner to decide

- **A tally that can't be read starts again without a word,** as README.md says. With 41 goals saved and the text cut short, or one unknown star in it, the page showed "0 goals" and no notice. At the next goal the old text was moved to `tally.unread`, which the page never offers. A save that fails does get a notice.
- **Defenders don't allow for the coming cart,** as README.md says, though SPEC.md has them chase a point that "they could reach". In High Street's demo, four freeze 44 to 93 cm from their points, and the ball rolls through. That seems to be the game's idea.
- **A stylus can't dribble by dragging,** though the help on a phone says "Drag anywhere". It's taken for a mouse, so the drag aims a kick.
- **A double-click on Kick off kicks the ball,** which costs a touch toward the star.
- **While a tooltip shows, the first Escape takes no break.** It takes a second one, even under the tip "Take a break", which names Esc.
- **A second finger doesn't take over the steering** when the first is lifted, until it's put down again.
- **A dropped Space can still let go of a kick.** Hold Space, tap X, and aim with the main mouse button. Letting go of Space strikes that kick, though the button is still down.
- **At top speed the ball can rebound 20 cm short of a flat wall.** README.md's limits give only the 7 cm at a corner.

## 2027-01-09, a second review, of e4ca711

The code hasn't changed since the review above, so its three bugs are still open. I looked at what the browser can do to the page, in headless Chromium: a graphics reset, high contrast, larger fonts at 14 sizes, two tabs, and a store that's blocked or cleared. I also tried very short clicks, keys with the mouse, the keyboard's focus, the slider during a replay, and whether the ball stays in sight. In 21,000 random games by the rules alone, I checked the dare for rolling past the frozen, and looked for a ball that's stuck bouncing. None was, and in 4,000 of them no cart ran over a child away from the street's sides. I saw no panic and no miscounted goal. Touch and high contrast were emulated, and no other browser was tried.

### Bugs, worst first

**1. After the browser resets its graphics, the street and the goal are invisible.**
- Input: kick off in Pudding Lane and take a break. Restart Chromium's GPU process, as a driver's reset would, by the DevTools command `Browser.crashGpuProcess`. Five seconds later, press **Carry on**. It's the same whether or not the canvas is accelerated.
- Right answer: the street is drawn again. The browser gave the canvas back, with `contextrestored`, and the game can't be played without seeing the markers.
- What it did: it drew the children and the ball on plain brown, with no crates, goal line, curbs, doors, steps or walls, and no notice. Play went on. Start over, R and choosing the same street didn't bring it back. Choosing another street did.

**2. A very short click kicks the ball the wrong way, even straight away from the mouse.**
- Input: at 1280x720, kick off in Pudding Lane and wait a second. Point 100 px straight above the ball, and click so that the button is down and up between two frames, as a tap on a touchpad can be. My clicks took 2 to 6 ms.
- Right answer: the ball goes toward the mouse, as it does for a click of 100 ms at the same place. README.md says that "the kick goes exactly where it's aimed".
- What it did: the ball went 20° to the right of the mouse. Pointing 20 px left of the ball and 40 px above it, it was about 50° off. Pointing 45 px straight behind the ball, it went straight forward. That was so for all 15 short clicks.

**3. In high contrast, the other streets show three stars, whether or not they've been won.**
- Input: open the page with `forced-colors: active`, as under a Windows contrast theme, with no goals saved. Then do so with one star saved for Market Row.
- Right answer: a star that's won looks different from one that isn't, as it does in the panel, which has ★ and ☆.
- What it did: streets 2 to 7 each showed the same three solid stars, both times. Only the chosen street's were dim.

### For the owner to decide

- **A held key takes a kick's aim away from the mouse.** Dribble with D held, and aim with the main button to one side. If the key is repeating, the kick goes D's way, 88° from the mouse. If it isn't, the kick goes to the mouse.
- **Rolling past the frozen doesn't count if the ball rebounds back within the pause.** In 2 of 1,957 random goals, both in Market Row, the ball went at least 50 cm past all four in one pause, and the dare wasn't won.
- **A larger font in the browser pushes Start over and Take a break off the screen.** At 1024x768 that's so at 24 px, and in practice at 20 px. The page has to be scrolled sideways.
- **While the notice of a failed save shows, the Down arrow scrolls the page** as well as steering. The page moved 96 px during play, and the header went out of sight.
- **A defender can hide a touch's number on a finished diagram.** At 390x800, Mabel covers the scoring touch of Market Row's demo.
- **The ball is out of sight just after a quick restart,** though README.md says that the view keeps it in sight. With R near the goal and a direction key at once, that lasted 0.2 to 0.4 s of play.
