# Leaning on the Air

This is a ski jump in slow motion, which you fly with the pointer. Your body and your skis are two wings, and ribbons show the air clinging to each or tearing away. The longest flights stay just short of losing lift.

A contest is three rounds against five computer jumpers. After each round, a chart lays the flights together and marks where each gained or lost distance. A tour links four hills, and waits for you if you put it down.

## Your first contest

The game is a web page written in Stet. With Node 22.15 or later, run this in the project's folder, and wait for it to build:

    stet run --watch

1. Open the address that it prints, with `?hill=1` at the end. You'll see the briefing for Silver Leap, with gate 13.
2. Press Enter to jump, and then leave the mouse and the keys alone. You land at **82.0 m, for 130.2 points.**
3. Choose "See the standings". You're 6th, and the flight's account shows why: you didn't spring, and the air tore away.
4. Choose "Next round", and "Practice with a coach" to learn the moves below. Then fly the last two rounds.

### How to fly

1. **Spring.** Click, tap or press Space as the gold ring closes on the lip.
2. **Lean.** Move right to lean forward, and down to lower the ski tips. Your path steepens as you fall, so keep easing down and to the right. A finger can slide from anywhere on the screen, and the arrow keys work too.
3. **Read the ribbons.** Blue is safe, gold and shivering is the most lift, and red has torn away. A green pocket of rising air carries you, but meets you more steeply, so ease off as you enter it.
4. **Land.** Sweep left to stand up just before the snow.

## The rules

### Hills and links

- A hill's number, from 1 to 9999, decides its size, its pockets, each round's weather and the rivals' form. So a link such as `?hill=7` gives a friend the same contest.
- A reload starts a single contest again.
- `?tour=7` opens tour 7, even if the link also names a hill. A bad tour number is ignored.

### The gate and the wind

- Before each round, the jury sends down a careful trial jumper. While that jumper's recorded distance is past the hill's par distance, called its K point, the gate comes down a step and there's another trial. The jury stops at the lowest gate.
- The first round starts from the opening gate, and each later one from the gate that the last one used.
- Everyone in a round gets the same gate and wind, and one jump.

### Points and places

- A distance is measured along the snow to where the flight first meets it, and is recorded in whole half meters, rounded down.
- A jump earns a point for each meter, and 60 for style. The judges take off 4 for a two-footed landing, 15 for a fall, and up to 9 for time in torn air.
- Equal totals share a place, and the places that they fill are skipped, as in 1, 1, 3.
- The briefing gives the distance to lead, and the hill has a line there. It's the shortest *clean* jump, meaning one with full marks for style, that would put you ahead of every rival. If that's more than a quarter past the K point, it's "Out of reach", and there's no line.

### Practice and pausing

- A practice jump doesn't count, and has a coach's ring to follow.
- One press of Escape pauses a jump until it has landed, wherever the mouse and the focus are, and whatever tooltip or notice is up. The dialog names the hill and the round.

### The chart

- A flight's account runs from the trial's distance to its own. It starts with the spring, which is marked at the lip. That's worth the recorded distance that the trial jumper would reach with the same spring, or with none, less the trial's. The trial jumper springs in the same hundredth of a second, so the pose can't change that figure. A spring that's worth nothing has no line.
- All the rest is the pose's. The chart asks, at each point of a flight, where it would have landed if the trial jumper had taken over there, with this jumper's spring. A gain or a loss is a change in that answer. It runs until its cause changes, or the answer turns back by a meter, and is marked where half of it had been made.
- Below the account are the flight's points: the distance, the 60 for style, each deduction that isn't nothing, and their sum.

### Your bests

- The browser keeps your longest jump on each hill, whether you flew it in a single contest or a tour. A fall, a practice and a flight that hasn't landed set no best.
- Where two tabs have a best for one hill, the longer stands.
- A saved best that's out of range, or is the wrong kind of value, is passed over alone.

### Starting over

- In a single contest, "Start over" is in the pause dialog, on the results of rounds 1 and 2, and in the briefings of rounds 2 and 3. It never has the focus as a screen opens. A tour has no "Start over".
- It opens the very contest that the hill's own link does, with the focus on "Jump" and that link in the address. The page doesn't reload, the sound stays on or off, and your bests and any saved tour stay as they are.
- If you've landed a jump in this contest, even a fall but not a practice, it asks first, with the focus on "Keep going". Declining, or Escape, leaves you where you were, and a paused jump stays paused at its spot.

### The tour

- Tour N is hill N and the next three, with hill 1 following 9999. Each hill is the same contest as on that hill alone, with the same practice.
- A single contest's first briefing offers "Start a tour" from its hill, or "Continue the tour" if one is unfinished.
- A finished hill gives 100, 80, 60, 50, 45 and 40 tour points by place, and everyone who shares a place gets that place's points. Equal tour totals share a place, whatever the jumps scored.
- The tour's table follows each hill's results, and choosing a finished hill there shows its results again. After the fourth hill, the table comes with the podium.
- Before the last jump, the briefing gives the shortest clean jump that leaves you first in the tour, alone or level, and the hill has a line there. It's "Any jump" if 0.0 m would do, and "Out of reach" if nothing up to a quarter past the K point would. Neither of those has a line.
- A tour is finished, and counted, as its last jump lands. A shared win is a win. Flying the same four hills again is another tour.
- Between jumps you can leave for single contests, which start on the hill that you were on and never change the tour. Or you can give the tour up, which asks first, and then it counts as neither finished nor won.
- A link to another tour asks the same, even if yours is paused in a jump. A finished tour is replaced without asking, but its own link shows its end again, as a reload does. To fly it again, start a tour from its first hill.

### Putting a tour down

- The browser keeps one tour. A landed jump in it stands, even if you never saw its marks.
- A tour's jump is saved as it starts, pauses, resumes and lands, as the page is hidden or closed, and every half second in between. If you reload or close the page, the jump comes back paused at that spot, with your pose and spring. A practice is dropped.
- A tab falls behind when another one flies the tour or moves it on. It says so, and counts nothing until you have it catch up.
- A saved tour that's damaged is set aside with a notice. Your bests and your count of tours are saved apart from it.

### When the browser won't save

- The page says so, and the tab holds whatever it couldn't save.
- A tour goes on in that tab, which tries to save it again at each step.
- Once there's room, the tab saves a held best or count of tours when it next starts or lands a jump, even a practice, or saves the tour. The notice then goes.

### Windows, keys and colors

- The keys scroll the results as soon as they open. After a single contest's last round, and on the podium, neither Enter nor Space starts anything until you Tab to a button.
- In a window of 320 pixels or wider, nothing is cut off at the sides but the hill's own picture, and no cue touches a button.
- In the air, a rival's name that would be within reach of the ribbons is moved ahead of them, with a thin line to its light.
- In a sideways window of 568 by 320 or larger, on a phone or a desktop, the distance is at the top left, the cue at the top right and the gauges at the bottom left. They're clear of the jumper, the ribbons and the coach's ring. During a jump there, notices keep to the bottom, out of the ring's way.
- With forced colors, light or dark, the gauges' bands and the chart keep their own colors, and the chart keeps its dark ground.

## Known limits

**You can lose what you've flown in these ways.**
- If the tab crashes, you can lose half a second of a tour's jump. If the whole browser is killed, or the power fails, you can lose about the last minute, landed jumps included, since a browser takes that long to put its saves on disk.
- A tab that's closed or reloaded loses whatever it was holding because it couldn't save.
- Other tabs can't know of a tour's jumps that couldn't be saved. If one of them saves the tour meanwhile, its version stands.
- A browser has no lock on its storage. So if two tabs save within a few milliseconds, one's best can be lost, and a tab that's behind in a tour finds that out only just afterward.
- If the text of the saved bests is garbled or cut short, they're all lost, with no notice.
- A damaged count of tours starts again from nothing, with no notice.

**The page has these rough edges.**
- A tab may still offer "Continue the tour" just after another has landed its last jump.
- After a mistyped hill number, the button that's clicked next goes ahead on the old hill.
- The notice that a best couldn't be saved covers an upright phone's gauges, and can cover a toast in a short sideways window.

**Some things haven't been tried.**
- Stet's pages are experimental, and this one has been tried only in Chromium. Nobody has tried it on a real phone or with a screen reader, or listened to its sound.
- The flying is a game's model, and not real aerodynamics. The rivals' strength was set against scripted flights, and not against people.

## What's proved

`stet prove` proves the claims, which are in site/src/rules/, and in records.stet, progress.stet, tally.stet and app.stet. That every flight comes down is only tested, so the proofs say what's true once it has. That the screens show these answers, and that each button runs the right code, are only tested too. The sentences marked † rest on Stet's experimental model of pages.

**The gate and the wind.** The jury moves the gate just as the rules say, so it never goes up during a contest, and a round keeps the first gate and the two trials that the jury ruled on. The hill and the round alone decide the wind. Every jump that a round holds, and its trial, is flown from start to end in that round's gate and wind. How far a trial flies is only tested.

**A jump.** It starts at the gate, gets its outcome at its first tick on the snow, and never changes after that. It ends on the surface, and never under it. The distance that's measured there is rounded as the rules say, up to a kilometer. Its points follow the figures above, so with the same style a longer jump earns more. They're listed as the distance, the 60 and then deductions, which add up. Finding where a flight meets the snow, measuring along it, judging torn air or a landing, and naming and splitting the deductions are only tested.

**A contest.** It takes your jump just when that's finished, has the round's conditions, and is your first in the round. The points go to your total alone, and a refused jump changes nothing. It moves on just when you've jumped and there's a round left, and is over just when all three rounds are. No earlier round ever changes, and a total counts each of the jumper's own jumps once. The distance to lead, and whether it's in reach, are as the rules say.

**The standings.** In both a contest and a tour, they list each jumper once, best first, with places as the rules say. That a headline calls a shared place "joint" is only tested.

**The chart.** However a jump is flown, its account opens at the trial's distance and closes at the recorded one, and its gains and losses add up to the difference. The spring has one line, which is the first and ends at the lip, unless it's worth nothing. Its worth is what a computer stand-in gains on the trial, knowing nothing of the flight but where it sprang. That the stand-in is the trial jumper, and springs in the same instant, is only tested. So are the worth, the name and the mark of each of the pose's lines.

**Your bests.** A jump becomes its hill's best just when it's no fall and beats the best so far, and joining two tabs' bests gives each hill the longer. Neither step loses or shortens any best. Only a jump that a contest has counted can become a best, and only on its own hill.† Saving the bests and reading them back are only tested. So is that a tab joins them in time and with what was saved last, that a practice is never counted, and that every counted jump is tried as a best.

**Starting over.** It never reaches the browser's storage, so it can't touch a saved best or tour. It throws a contest away only after a yes to a question, or after finding that none of your jumps has counted.† It's only tested that it looks at the right contest, doesn't ask needlessly, gives the contest that the hill's link opens, and is never offered in a tour.

**A tour.** Its hills and their tour points are as the rules say, and no hill begins before the last is over. Each is a contest like any other, so the proofs above hold for it too. It takes a jump on the same terms as a contest, never changes an earlier round or hill, and is over just when all four contests are. Equal scores on a hill get equal points, and a higher score gets more. A total is the sum of that jumper's points for the finished hills, and the tour is won just when it's over and nobody has more than you. What it takes to win is given just in the last round, and is as the rules say. A clean last jump wins just as was reckoned, and any longer one wins too.

**Keeping a tour.** Saving in the middle of a jump changes no result, and a round that has its jump takes no other. A saved jump is read back with the round's gate and wind and the points that it was saved with, or else it's refused. Counting the same tour again changes nothing, and counting one changes no other's result. A tour is given up only after a yes to a question,† and a tab saves it only after finding that it isn't behind.† **That a reload or a second tab never loses, changes or repeats a jump is only tested.** So is how a tab finds that it's behind, and that it looks just before each save. It's also only tested that tours are told apart, that each is counted as it ends and rightly as won or not, and that the count is saved.

### What's checked as it runs

- The page panics if the contest refuses your jump, so one can't be dropped in silence. It also panics sooner than start a tour over an unfinished one.
- A saved tour is read by flying its jumps again under the rules above. It's damaged if a jump doesn't land on its last tick with its saved points.
- A hill number from the address or the field, and each saved best's hill and distance, have their ranges checked as they're read.
- Indexes and sums that the compiler can't prove safe keep their guards. Nothing claims that the page never panics.

## What's only tested

`stet test --scripts` runs the tests, which need Chromium and take about a quarter of an hour. Besides the parts that are named above, they cover these.

- **The flying.** Tests check that flights come down, that nearer the limit is further, and what the gate, the wind and the spring do. They cover the hills, their pockets and each rival's way of flying. Generated wild flights are measured with a second tape, scored by a second scorekeeper, have their springs repeated by a second trial jumper, and are laid out on the chart.
- **The page.** Page tests play with a mouse, a finger and the keys, read back each screen, and sample the pixels of the hill and the chart. They play whole contests and a whole tour, start over from each place that offers it, and press Escape on each button that a jump can show. They also run the sound, and a test checks how its pitch changes.
- **The jump on the screen.** Every page test checks as it goes that this has the round's gate and wind, and that its marks are those that the round holds. These are the two `tested claim`s in game.stet.
- **Saving.** Generated flights are saved at any tick and read back, and saves are cut short at every byte. Page tests reload all through a jump, race two tabs, and open a tour that an earlier version saved. They fill the storage, make room, and have another tab save a longer or a shorter best before each kind of start, landing and save.
- **The layout.** The ribbons stay within their reach, and the rivals' names outside it. In nine sideways windows, the distance, the cues and the gauges are measured against that reach, and they and the notices against every place that generated flights take the coach's ring. test/narrow_windows.mjs measures every element and word of every kind of screen in eight windows, apart from the words on the hill. test/forced_colors.mjs measures the contrast of each word and icon in both themes, and the gauges' pixels.
- **Smoothness.** A test checks that a save in midair writes only that jump, about twice a second. Timed by hand in Chromium, on the largest hills with the pointer never still, a frame that saved took about 4 ms. The whole tour was 520 KB, and took a quarter of a second to read. With a best on every hill, saving a held one took about 50 ms, so a tour's flight only tries that once its own save has found room.

## The code

The program is in site/src/, and each file's tests are beside it. The steps that tests share are in page_helpers.tests and rules/flight_helpers.tests.

| Where | What it has |
|-|-|
| rules/ | The hill, the flight, the contest and the tour, which know nothing of the page |
| picture/, views/ and app.stet | The drawing on the canvases, and the markup. The sideways layout is in views/hud.css |
| game.stet | What's being played, and which screen is up |
| turn.stet and flying.stet | The state of the player's jump, and the steps that start, pause, save and count it |
| questions.stet | Starting over, and starting or giving up a tour, which may ask first |
| touring.stet | The only way to change the tour. progress.stet turns that into text and back, and tour_store.stet keeps it in the browser |
| other_tabs.stet | The watch for another tab's save of the tour |
| records.stet and tally.stet | The bests and the count of tours. unsaved.stet says when a failed save of them is tried again, and slots.stet says how |

A tour is saved as the controls of its jumps, so **a change to how jumps fly or score makes saved tours unreadable.**

The two scripts in test/ drive the built page in Chromium, by way of test/lib/. A new screen belongs in its screens.mjs, so that both check it.

The page uses Stet's look, data table, dialog, tabs, toasts, tooltips and icons. It leaves out two parts that might have fitted. widgets/shortcuts runs a command for each press, while flying needs keys that are held. extra/zoomable would only enlarge the chart's pixels, and the chart is redrawn to fit its space.
