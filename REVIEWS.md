# Reviews

## 2027-01-08, at 9ca2acb

**Tried.** Some 900 drawn drills with random starts, sends, pours and holding times, and over 1,100 days played both by **Do all that's due** and as the debrief plays them. None panicked, no advice was refused, and the two ways always agreed. Drawn drills with full stores, and with short stores and no news, were checked for missed meals and uneven shares. On the page: pouring, Undo, double clicks, keys inside the form, two tabs, full storage, a file cut short or opened twice, odd titles, an empty drill, a phone's width, and five sites of about 2,000, whose debrief takes some 3 seconds. I found no break of a proved rule, and no bug in pouring.

Below, a written drill has no deliveries, events or night shift's beans, and none of a supply, unless they're named. The holding time is 2 h unless it's named.

### Bugs, worst first

**1. More meals can be served than "Meals still possible" says.** README.md and the help both call it an upper limit, and SPEC.md asks for "how many meals remain possible". A coordinator who trusts it gives up on people who could be fed.

- *With beans soaking, and gas short.* Write a drill with one site of 900 people, 10 minutes away, 1,000 L of water, 5 kg of gas, 50 L of oil, 24 kg of dry beans, 200 kg of bulgur, and 300 portions of the night shift's beans. At 06:00, throw out cauldron 6, and then follow every proposal.
  - Right: at least 1,000 from the start, since the debrief shows 1,000 served.
  - Seen: **400**, until the beans are thrown out, and then 1,000.
  - It shows in "A leak in the gas store" too. Follow the proposals until 07:10, and throw out cauldron 6. The figure rises from 3,058 to 3,470.
- *With food that keeps for two sittings.* One site of 150, 10 minutes away, with 1,000 L of water, 50 kg of gas, 50 L of oil and 24 kg of bulgur. Choose a holding time of 4 h, start 300 bulgur pilaf at 08:05, and then follow every proposal.
  - Right: 300, since 150 are served at breakfast and 150 at lunch.
  - Seen: **150** at 08:05 ("150 under way, and 0 more").

**2. The cards say "There's nothing left to cook" when there is.** Write a drill with one site of 400, 80 minutes away, 1,000 L of water, 50 kg of gas, 50 L of oil and 100 kg of dry beans, and open it.

- Right: the cards don't say that. Putting two batches of 200 to soak at 06:00 feeds all 400 at dinner, and soon after 09:00 it's too late to do so.
- Seen: all six cards say it at 06:00, under a panel that says "1,250 more by the thriftiest recipes". Following the page serves nobody all day. With 600 people 10 minutes away, cauldron 1 proposes 200 beans, and cauldron 2 still says it, with 84 kg to spare.

**3. Turkish site names that differ only in case are accepted.** In **Write a drill**, name two sites Çarşı and ÇARŞI, or İskele and iskele, and save.

- Right: refused, as Çarşı and çarşı are. README.md says that names which differ only in case count as the same, and the drills are set in Turkey.
- Seen: the drill is saved with both.

### For the owner to decide

README.md names or allows the first six.

1. **Should the pour list say which sites would lose their share?** In "The late tanker" at 1 h, start 150 lentil soup at 06:00 and 100 at 06:35. Sent apart at 07:30, they give 95, 58, 43, 32 and 22. Poured together, they give 121, 74, 55, 0 and 0. The list warns only of the earlier time.
2. **Is it enough that each cauldron is shared fairly, when a sitting may not be?** Sites of 200 and 200 get 150 each at breakfast from the last 300 portions. If 400 more come to the second at 07:00, they eat at 75% and 25%. A tanker that comes at 13:05 can also leave the three near sites at 100% and the two far ones at 52%, with every proposal followed.
3. **Should sending rely on a batch that may never go?** With sites of 200, 100, 100, 50 and 50, 250 portions sent at 08:10 and 250 on the burner that are never sent, they eat 75, 37, 38, 50 and 50. The dialog does warn of it.
4. **Should "Do all that's due" start before it sends, late in a sitting?** README.md's case is as it says: sending first feeds 400, and starting first feeds 500.
5. **Should beans be proposed when a site is over an hour away?** Add 20 kg of lentils to bug 2's drill. No soak is proposed, the empty cards say "It isn't needed for breakfast", and nobody gets dinner. Soaking by hand feeds all 400. The panel is green at 06:00 (1,542 for 1,200), though nothing could be ready for lunch once breakfast has had the lentils.
6. **Should a save warn that another tab has changed the drill?** The later save wins, and the other tab's edits go without a word.
7. **Should a van be held up by a road that's no slower than when it left?** A van leaves at 11:30 on a drive of 100 minutes. The drive falls to 30 at 11:40, and rises to 90 at 11:50. The van is then an hour later than it was first due, and its food spoils on the road.
8. **Should removing an event be harder to do by accident?** A double click on its bin removes the next event too. Nothing asks, and the only way back is to discard the whole edit.

## 2027-01-08, at 3353656

A second look at the same code, so the bugs and questions above aren't repeated. Written drills are given in the same way.

**Tried.** Mostly whether what the page says about the future comes true. The panel, the forecast and the figures behind **Choose…** were compared with how the day then went, through 3,000 drawn drills, and at 40,000 moments, many after late or hand-picked starts. Nothing panicked, and without news the forecast never promised more than was served. Also files that are doubled, nested or have repeated keys or huge numbers, and names that look like HTML. In Chromium: moving sites that events name, Escape in the form and in mid-move, double clicks and taps on **Discard**, dark mode, and a whole day with five sites of 2,000. I found no break of a proved rule.

### Bugs, worst first

**1. The panel says that people "can't be reached in time" who then eat.** In "The late tanker", start nothing until 07:35. Then start 200 rice pilaf, and run the clock to 08:00.

- Right: no such warning. The rice can reach Tepeköy, and following every proposal from there ends in "Breakfast is over. Everyone ate." README.md gives the warning only if the food under way won't feed those people. It tells a coordinator who's running late to give up on them.
- Seen: the panel is red, with "**67 people can't be reached in time for breakfast**", while Fair shares says that there's food for 946 of 946. The warning goes once **Do all that's due** is pressed.
- In "A leak in the gas store", with just 300 tarhana started at 07:45, it says 173 people at 08:10, and all 970 eat.

**2. Choose… says that 10 portions "would feed 300 more at lunch".** Write a drill with one site of 310, 10 minutes away, 1,000 L of water, 50 kg of gas, 50 L of oil, 24 kg of dry beans, 28 kg of rice, and 300 portions of the night shift's beans. Start nothing until 09:45, and then start 300 rice pilaf. In cauldron 2, choose 10 rice pilaf.

- Right: it feeds nobody more at lunch, since the rice and the beans already cover all 310. What it does is free the beans for dinner.
- Seen: "**This would feed 300 more at lunch.** Meals still possible: 321 now, 611 afterward."
- Those figures are also a third case of the last review's bug 1, with gas to spare and no food kept between sittings. The upper limit is 321, and starting that batch and following every proposal serves 611.

**3. The debrief's table leaves out people who ate and then left.** Write a drill with one site of 300, 10 minutes away, 1,000 L of water, 50 kg of gas, 50 L of oil and 50 kg of lentils, where 100 people leave at 08:30. Follow every proposal.

- Right: 300 were fed at breakfast, at 07:30, and the table of people fed adds up to the 700 under "Meals served".
- Seen: "all 200" at each sitting, which makes **600 beside 700**. If all 300 leave, breakfast says "**nobody there**", beside 300 meals served.
- The two totals also differed on four of the nine unscripted days that I tried, by 13 to 26 meals.

### For the owner to decide

README.md allows the first two.

1. **Should the panel be green when nothing in the stores can be cooked in time?** It judges reach by a 25-minute batch, even with no canned beans. Take bug 3's stores, and one site of 300 that's 20 minutes away, and wait until 07:50. The panel is green, with 1,000 for 900 needed and no warning, though all 300 will miss breakfast. The cards and Fair shares do show it.
2. **Should people who leave hungry count as a missed meal?** With empty stores, 300 people wait from 07:30 and leave at 08:55. The debrief says "Everyone ate", with 0 served and 0 missed.
3. **Should the page ask before a reload loses a drill that's being written?** **Cancel** and Escape ask, but a reload drops the whole form without a word.

The last review's question 8 may need no answer. With a double click sent to Chromium as a mouse sends it, the bin removed just one event.
