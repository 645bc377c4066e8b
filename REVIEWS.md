# Reviews

## 8 January 2027, at 7735b9e

One bug was found, and there are three things for the owner to decide. Each case begins with the sample, opened on Monday 1 March 2027. "Settle" means pressing "Settle the rest for us".

### Bug: a piano that "sells with the rest" can leave the house after the auction

**Input.** Set the handover to 7 May. Choose "at the saleroom", "lot by lot", "private previews", "no reserves", "collect in timed slots", "sells with the rest" and "to a clearance firm". Add "Holiday", with the auctioneer away, from 21 April to 5 May.

**The right answer.** The piano reaches the saleroom before the auction that sells it, as it does with no days off (movers on 5 May, auction on 12 May). The page's own note on the saleroom says that everything is carted away first. A piano that's still in the house can't be previewed or sold there.

**What it did.** The screen and the sheet to sign both say "The piano sells with the rest", "Piano movers Wed 5 May" and "The saleroom’s auction is on Wednesday 28 April." The piano's £900 is still among the expected sales of £14,500. Nothing is marked, the page says that it's all settled, and Print is enabled.

With the same choices, it also happens in these cases:

| Handover | Day off | In hand | Auction | Piano movers |
|-|-|-|-|-|
| 7 May | house shut, 22 April to 4 May | 0 | 28 April | 5 May |
| 1 May | away for a week, 22 to 28 April | 0 | 28 April | 29 April |
| 7 May | away, 12 to 30 April | 3 (it's right with 0) | 21 April | 30 April |

### For the owner to decide

README.md gives each of these as a decision or an open question, but each could hurt a user.

1. **Days in hand can make a plan that's still in time read as missed.** Settle, set the handover to 7 May, and open the page on 30 March. It says "Give the go-ahead by Monday 5 April, with 6 days to spare." Keep 3 days in hand. The screen and the paper now say "The go-ahead was due by Monday 29 March. This plan only holds if it was given by then.", and cataloguing starts yesterday. Yet a go-ahead by 5 April still empties the house, with 2 in hand, as "Count from today" shows. An executor could give up a plan that works. Should the sheet tell the go-ahead that's aimed for from the last one possible?
2. **The page can recommend a plan that misses the days in hand, when another keeps them.** Keep 3, and Settle. The plan keeps 2, and says that it "can’t finish any sooner". Nothing tells them that a clearance firm in place of the charity would keep all 3, for £560 less. Then set the handover to 26 March, and agree to the later one that's offered, 31 March. That leaves no days in hand, though the offer said "Nothing else has to give." Both plans can be printed, and both sheets do state the shortfall. This is README.md's open question.
3. **A plan that nobody began is still called in time.** Settle, set the handover to 9 April, and open the page on 9 March. It says "the house is empty in time" and can be printed, beside the warning that the go-ahead was due on 8 March. An earlier ticket asked for this, so it's only listed as a reminder.

### What was tried

All of it was on the built site, in Chromium.

- 400 random sheets, with days off, bank holidays and 0 to 14 days in hand, were compared with a separately written model. There was no difference in the struck options, Print, what's left for the estate, the go-ahead, the last job, the shortfall, the saleroom's day or the later handover. Agreeing ended each clash, Undo took it back, and declining changed nothing.
- Odd text for the days in hand, half-typed and impossible last days, markup in names, and damaged saved numbers were refused or shown properly.
- Two tabs with a form open, full storage, midnight, double clicks, dragging the key, the slider's keys and Undo's key in a dialog lost nothing.
- With 20 month-long days off and 14 in hand, and with dates in 2000 and 2999, no step took over half a second.
- The page was looked at 320 pixels wide and in its print styles. A PDF printed from dark mode has dark ink.
- Undo goes back 1,000 changes and no further, where README.md said "any change". It took 1,020 presses of the arrow keys to see that, so it isn't counted as a bug.

## 8 January 2027, a second look, at 5facba0

Two small bugs were found, and there are four more things for the owner to decide. No new wrong date or sum was found. The code hasn't changed since the review above, so its piano bug is still the worst. The cases begin as they do there.

### Bug: after Undo's key in the middle of a drag, the drag can't be undone

**Input.** Settle, and reload. Drag the key back to 26 March, and press Ctrl+Z before letting go, as if to cancel. The handover returns to 2 April. Move the mouse one pixel, and let go.

**The right answer.** Either the handover stays on 2 April, or one Undo brings that day back. README.md says that Undo takes back the changes since the page was opened.

**What it did.** It saved 26 March, with six choices marked, and Undo was disabled. The old day has to be remembered and set again. Without the reload, the next Undo takes back the drag and the settling together, and Redo brings both back.

### Bug: on the narrowest touch screens, Print runs off the edge

**Input.** Open the page on a touch screen that's 320 pixels wide. These figures are from Chromium's emulation of one, and may differ with a phone's fonts.

**The right answer.** The toolbar fits, as it does at that width with a mouse. The tickets ask for a page that's legible from 320 pixels.

**What it did.** Print ends at 357 pixels, so only its icon and the "P" show, and the page can't be scrolled to the rest. What shows can still be tapped. It's also cut at 344 pixels, and is whole at 360.

### For the owner to decide

1. **The "later" handover that's offered may already have passed.** Settle, set the handover to 26 March, and open the page on 6 April. "If the keys could wait" offers Wednesday 31 March, and says "Nothing else has to give." Agree, and "the house is empty in time", beside the warning that the go-ahead was due. This follows from counting from the day that work can begin, but the keys can't wait until last week. Should such an offer be made?
2. **A reason can still blame a sale that nobody chose, when there's a trade.** Set the handover to 22 March, choose "an open preview", and touch "to charity". The reason is "We need 7 days’ notice for the carting to the saleroom", and the trade gives up the open preview. It's true, since the lane leaves only the saleroom for an open preview, but the dialog doesn't say that. The earlier ticket mended this only where no trade helps.
3. **Start over, and then a reload, loses every choice for good.** Settle, press Start over, and reload. Undo is disabled. README.md gives both halves as decisions, but Undo is one of its reasons for not asking first.
4. **The signatures can be alone on a second page.** It was seen on A4, with a large house, bank holidays and 20 days off on the timeline. That page has no name or date to say what was signed.

### What was tried

All of it was on the built site, in Chromium.

- 300 random sheets were compared with a separately written model, on what the first review didn't list: every line of the cost ranges, and the job on each cell of the strip. So were 477 dialogs, for their top reasons and dates, their 447 trades and sums, and the days off that they offered to give up. There was no difference.
- Six sittings of 150 random clicks or taps were undone to the start, redone and reloaded. Every saved step came back exactly.
- On an emulated touch screen, quick double taps made one change, and scrolling from the key didn't move it. The forms, lists and dialogs fit 320 pixels.
- Keys in a choice's list, abandoned forms, wrongly typed handovers, emoji and broken text in names, the oldest saved layout, and Back after another tab's change lost nothing. With storage blocked, the page warns and goes on working, even past midnight.
- Today's date was right in six time zones, and with Thai, Persian and Arabic settings. A clock that's set to 1970 gives a blank page, but the saved plan is kept.
- PDFs had the same number of pages with a dialog or a form open.
- Three flaws seemed too slight to count. In forced colours, the strip's bars vanish, though the list of jobs stays. Dragging the key away and back adds an Undo that does nothing. At 320 pixels, a headline date that wraps leaves its full stop adrift.
