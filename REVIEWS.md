# Reviews

## 8 January 2027, at 7735b9e

One bug was found, and there are three things for the owner to decide. Each case begins with the sample, opened on Monday 1 March 2027. "Settle" means pressing "Settle the rest for us".

### Bug: a piano that "sells with the rest" can leave the house after the auction

**Input.** Set the handover to 7 May. Choose "at the saleroom", "lot by lot", "private previews", "no reserves", "collect in timed slots", "sells with the rest" and "to a clearance firm". Add "Holiday", with the auctioneer away, from 21 April to 5 May.

**The right answer.** The piano reaches the saleroom before the auction that sells it, as it does with no days off (movers on 5 May, auction on 12 May). The page's own note on the saleroom says that everything is carted away first. A piano that's still in the house can't be previewed or sold there.

**What it did.** The screen and the sheet to sign both say "The piano sells with the rest", "Piano movers Wed 5 May" and "The saleroom’s auction is on Wednesday 28 April." The piano's £900 is still among the expected sales of £14,500. Nothing is marked, the page says that it's all settled, and Print is enabled.

With the same choices, it also happens in these cases:

| Handover | Day off | In hand | Auction | Piano movers |
|-|-|-|-|-|
| 7 May | house shut, 22 April to 4 May | 0 | 28 April | 5 May |
| 1 May | away for a week, 22 to 28 April | 0 | 28 April | 29 April |
| 7 May | away, 12 to 30 April | 3 (it's right with 0) | 21 April | 30 April |

### For the owner to decide

README.md gives each of these as a decision or an open question, but each could hurt a user.

1. **Days in hand can make a plan that's still in time read as missed.** Settle, set the handover to 7 May, and open the page on 30 March. It says "Give the go-ahead by Monday 5 April, with 6 days to spare." Keep 3 days in hand. The screen and the paper now say "The go-ahead was due by Monday 29 March. This plan only holds if it was given by then.", and cataloguing starts yesterday. Yet a go-ahead by 5 April still empties the house, with 2 in hand, as "Count from today" shows. An executor could give up a plan that works. Should the sheet tell the go-ahead that's aimed for from the last one possible?
2. **The page can recommend a plan that misses the days in hand, when another keeps them.** Keep 3, and Settle. The plan keeps 2, and says that it "can’t finish any sooner". Nothing tells them that a clearance firm in place of the charity would keep all 3, for £560 less. Then set the handover to 26 March, and agree to the later one that's offered, 31 March. That leaves no days in hand, though the offer said "Nothing else has to give." Both plans can be printed, and both sheets do state the shortfall. This is README.md's open question.
3. **A plan that nobody began is still called in time.** Settle, set the handover to 9 April, and open the page on 9 March. It says "the house is empty in time" and can be printed, beside the warning that the go-ahead was due on 8 March. An earlier ticket asked for this, so it's only listed as a reminder.

### What was tried

All of it was on the built site, in Chromium.

- 400 random sheets, with days off, bank holidays and 0 to 14 days in hand, were compared with a separately written model. There was no difference in the struck options, Print, what's left for the estate, the go-ahead, the last job, the shortfall, the saleroom's day or the later handover. Agreeing ended each clash, Undo took it back, and declining changed nothing.
- Odd text for the days in hand, half-typed and impossible last days, markup in names, and damaged saved numbers were refused or shown properly.
- Two tabs with a form open, full storage, midnight, double clicks, dragging the key, the slider's keys and Undo's key in a dialog lost nothing.
- With 20 month-long days off and 14 in hand, and with dates in 2000 and 2999, no step took over half a second.
- The page was looked at 320 pixels wide and in its print styles. A PDF printed from dark mode has dark ink.
- Undo goes back 1,000 changes and no further, where README.md said "any change". It took 1,020 presses of the arrow keys to see that, so it isn't counted as a bug.
