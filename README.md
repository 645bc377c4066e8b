# Empty House Sale Planner

This page is for an auctioneer and an executor who have to empty a house. It works backward from the *handover*, the day that the keys go, and shows which ways of selling the contents are still possible. They end up with a plan, its dates and its estimated costs, on a sheet to sign.

## Start it

The page is written in Stet. It has no server, and saves the plan in the browser. Run this in the project's folder, and open http://127.0.0.1:8080.

    stet run --watch

`stet release` writes a copy for a web host to site/dist.

## Make a plan

This example works on any day. If you've used the page before, open it in a private window.

1. The page opens on a sample, Glebe House, which must be empty in four or five weeks. The paragraph shows every option. "on site to all comers" is struck through, because the house is down a narrow lane.
2. Touch "online" to choose it. Now "by the roomful" is struck through.
3. Touch "by the roomful" to ask why. The page says "Online bidders need a photograph of each lot, and a roomful has none." It offers to sell "on site by invitation" instead. Press Agree.
4. Touch "private previews", "no reserves", "collect in timed slots", "sells with the rest" and "to a clearance firm".
5. The page says "It’s all settled, and the house is empty in time." It shows £7,993 left for the estate, and under the timeline it says when to give the go-ahead.
6. Press Print.

For a real house, first touch the phrases at the top. They set the handover, the house, the day that work can begin, the days off and the days in hand. You can also move the handover by dragging the key along the timeline.

Touch a choice to change it or leave it open, and the costs narrow as you choose. The timeline pencils in the open topics, with hatching, from the possible plan that leaves most for the estate. "Settle the rest for us" takes that plan. "Start over" reopens the choices and nothing else, without asking first.

## The rules

### Which plans work

A plan has one option for each topic. It *works* if it meets none of the objections in `objections.stet`, and its jobs can be done before the handover. There's one job a day, in a fixed order: cataloguing, previews, the sale, pickup, hauling, the piano and the leftovers. Each job has its days of the week, and its *notice*, which is the days that must pass after the go-ahead.

Selling on site comes in two kinds, so a narrow lane rules out the crowd and not the whole idea. At the saleroom, previews, pickup and unsold lots take no time at the house, and the commission covers them.

The saleroom's auction is on the first Wednesday that's at least a week after both the carting and the movers of a piano that "sells with the rest". No other piano delays it. It ignores the days off that you enter, but waits out a bank holiday if "Shut on bank holidays" is on.

### When something has to give

If a fact changes and the choices no longer fit, those that clash are marked. Touch a struck option, or "See what has to give", for the reason and up to three kinds of offer. The option that you asked for replaces any choice on its own topic.

- A *trade* swaps some choices for others. If the reasons at the top don't explain a swap, a line under it says that keeping the choice would take too long, or otherwise gives the objections.
- A day off is offered if it's ticked as "Could be given up", and its going is enough by itself.
- A later handover is offered if it would keep all the other choices. It's the first such day that isn't before today.

If no trade helps and time is the obstacle, the reason is about the quickest plan that has what you asked for, so it first says how that plan sells. After Agree, the keyboard's focus is on that option, or after a clash on the line that says how the plan stands.

### Days off

A shut house stops every job but online bidding and its close. The auctioneer's being away stops cataloguing, previews, auctions at the house, carting to the saleroom and buyers' collecting. Days off still count toward notice, and change no cost.

"Shut on bank holidays" shuts the house on the eight regular holidays of England and Wales, and their substitute days. You can also add 20 *entries*, each of 1 to 31 days, with a name of 1 to 40 characters. An accented letter or an emoji counts as one. An entry only changes or goes by editing, Undo, Redo, or agreeing to an offer that names it.

The phrase at the top counts each day that the entries cover once, wherever it falls, and mentions bank holidays without counting them. On the timeline, either kind of day off has a cross and a bar. The list below gives an entry's whole dates, even if the timeline only reaches some, and doesn't say which are ticked.

### Days in hand

You can aim to leave 0 to 14 *days in hand* free of jobs, just before the handover. Weekends and days off count among them. The sample and older saved plans have 0, and only the number's own form, Undo and Redo change it.

They're only an aim, so they move the jobs, and with them the go-ahead and the auction, and nothing else. They change no choice, fact or cost, nor what's struck, marked, offered, pencilled in or printable.

Each job is as late as they allow. If keeping them all would put the go-ahead before work can begin, the timetable keeps as many as it can. A plan that's too slow anyway is drawn back from the handover itself. Unless the number is 0, the sheet gives the last job's day, and then any shortfall: "That leaves only 2 days in hand, and this plan can’t finish any sooner."

### As the days pass

The page can't know whether work began. So it judges plans and days in hand from the day that work can begin, even once that has passed, and it can offer a ticked day off that has passed. The days to spare count from today, when that's later.

Once the go-ahead has passed, the screen and the paper say that it was due, whether the plan is settled or pencilled in. The last job and the auction are still those of the timetable that's drawn.

The *last chance* is the go-ahead that the plan would have with no days in hand. If that's later, the sheet gives it too, and says that the house can still be emptied in time. Once the last chance has passed, it says that the plan only holds if the go-ahead was given by then.

### Saving, Undo and the screen

- There's one saved plan. Until something is changed, the sample's dates move with the calendar.
- A saved plan that can't be read gives way to the sample, and the screen says so until something is changed. A first visit has no such notice.
- Undo takes back up to 1,000 changes. A drag is one change, and Undo or Redo ends it. If anything else changes the plan during a drag, the rest of the drag is a new change.
- A form saves only what was edited in it. If another tab has changed or removed an entry, Save is refused and says so, and Remove and Agree leave it alone.
- The browser's own Print leaves out any open dialog, and prints a refusal in place of a plan that isn't ready.
- Every date that you give is from 2000 to 2999. One that's written out has its year unless that's this year, and the timeline's short dates have none.
- A timeline that's short of room labels every other week, or fewer if days off stretch it past ten weeks. Crowded job numbers slide left, or right at the strip's start. They keep their order and colours, and none is left out.
- Where the toolbar's buttons don't fit beside the page's name, they go on a row below it.

## What's proved

`stet prove` proves these for every house and date. The proofs cover the answers that the page works out, and not how it draws or words them. Nothing proves that an answer always comes. The files are in site/src.

| What's proved | Where |
|-|-|
| An option is available exactly when some plan that works has it, along with the choices on the other topics. Picking it is accepted exactly then, and changes only its own topic. | `ways.stet`, `offers.stet` |
| An option is struck through exactly when it isn't available, or if it's chosen, exactly when it's marked. | `marks.stet` |
| Choices are marked exactly when they can't all be kept. Each marked one has a part in a clash, and the others can all be kept. If no plan at all works, every choice is marked. A choice about a piano that isn't there never is. | `marks.stet` |
| A plan may be printed exactly when every topic is settled and it works. | `sheet.stet` |
| Changing a fact changes no choice and no other fact, and nothing else done to a sheet changes the days in hand. Leaving a topic open removes only its choice. | `sheet.stet` |
| Each trade leads to a plan that works, and gives up no choice needlessly. Any other way would give up at least the choices that one of them does. Each swap has a true reason, and its own line exactly when it needs one. | `trades.stet`, `obstacles.stet`, `offers.stet` |
| Agreeing to an offer is never refused unless the sheet has since changed. It makes just the changes that were shown, and never leads to a dead end. A refusal changes nothing. | `offers.stet`, `sheet.stet` |
| The days off that are offered, and the day that the search for a later handover finds, are just those that the rules give. No plan that has what was asked for and meets no objection could begin later than the one that's called the quickest. | `offers.stet`, `obstacles.stet` |
| While the choices fit, the plan on the timeline keeps them and works, and no such plan is estimated to leave more. Settling takes its options and keeps every choice. The cost ranges come from just the plans that are still possible. | `outlook.stet`, `offers.stet` |
| Every plan's work has, in order, the cataloguing, previews, sale or carting, pickup, hauling, piano movers and clearing that its options need. | `emptying.stet` |
| No plan that works brings an open sale, an open preview or all the online buyers at once down a narrow lane. | `work.stet` |
| Days off stop just the jobs that the rules list. No timetable that's drawn or counted as possible has a job on a day that stops it. | `stoppages.stet`, `timetable.stet` |
| A plan that's in time keeps as many of the days in hand as it can, and works on the latest days that this allows. The last job's day and any shortfall are the timetable's, and that plan can't keep more. | `in_hand.stet`, `diary.stet` |
| The go-ahead leaves every job its notice, and is before work can begin exactly when the plan is too slow. No day to spare has passed, or comes before work can begin. | `diary.stet`, `deadline.stet` |
| A go-ahead leaves time exactly when it's given by the last chance. That's never before the go-ahead that's shown, and is the same day if the plan is too slow. | `diary.stet` |
| The saleroom's auction is on a Wednesday, at least a week after all its lots have left, and never on a bank holiday that it should wait out. | `saleroom.stet` |
| An entry, or a number of days in hand, is taken exactly when it's within its limits, and is kept as typed, but trimmed. Editing an entry changes nothing else. Otherwise only giving one up touches the entries, and that removes just the one. | `drafts.stet`, `in_hand.stet`, `sheet.stet` |
| An entry's dates have the same limits as the plan's. | `plan_dates.stet` |

The compiler also checks that only `sheet.stet` edits a sheet, that declining saves nothing, and that nothing is saved except by Undo, Redo and the one function that keeps their history. A handler that changes a fact can't make a trade or reopen a topic, and only an entry's own handlers can change or remove it.

As it runs, the page checks that a saved plan is within the limits and has at most one choice for each topic, and that the marks and offers were worked out for the sheet's own facts.

## What's only tested

`stet test` checks the rest, including the example above on each day of the week.

- The tests read back what the page draws, prints and saves. They cover each control, Undo, dragging, the focus, other tabs and reading today's date.
- They pin the invented figures, which the proofs take as they find them, and the sums in the costs. If you change a figure, change its test too.
- They compare the bank holidays with a plain list, for every year from 1997 to 3000.
- They compare the timetable with plain models. That's what shows that the right job is on each day, that the go-ahead is as late as it can be, and that the right sentence is said of it. It also shows that the auction is on the first Wednesday that will do, and that only the saleroom's plans have one.
- They compare the dialog with a plain model on random sheets. That covers the reasons at its top and their dates, when it speaks of the quickest way or blames the days off, and that it offers the later handover that was found. Examples cover the offers' order, which of two like trades pays better, and which reason a refusal gives.
- They check on random sheets that days in hand change only dates, and follow the whole page against a plain model through five long sittings.
- They measure the timeline's labels and the toolbar in Chromium, at widths from 320 pixels.

Two things were only tried by hand: that Print starts the browser's printing, and that the page reads the date again when it comes back into view.

## Known limits

- The sample, the durations and the fees are invented, and the page doesn't know about tax.
- Stet's pages are experimental. This one has only been tried in Chromium, and not on a real phone.
- A bank holiday that's added or moved for one year has to be entered by hand.
- A plan that nobody began is still called in time, and can be printed.
- The page may recommend a plan that falls short of the days in hand, without saying that another would keep them. A later handover that it offers may leave none.
- When there's a trade, the reason can name a sale that you didn't choose, because your other choices leave only that one.
- Undo doesn't outlast a reload or another tab's change, so Start over and then a reload loses the choices for good. Dragging the key away and back adds an Undo that does nothing.
- With many days off, the signatures can be printed alone on a second page, which doesn't say what was signed.
- In a browser's forced colours, the timeline's bars vanish, though the list of jobs stays.
- A device whose clock is set to 1970 shows a blank page, but keeps its saved plan.

## The code

The rules are in files with no vars or views, and the invented figures are in `estate.stet`, `jobs.stet`, `options.stet` and `work.stet`. `planner.stet` has the state, and `app.stet` arranges the views. The timeline draws the dates from `diary.stet` on the strip from `axis.stet`, with the words from `deadline.stet`. The dialog draws what `bargain.stet` works out, and `drag.stet` has the rules of a drag.

The tests are filed by subject. They share plain values and models from `helpers.tests`, and steps on the page from `steps.tests`.

The page uses Stet's look, icons, data table, undo, dialog, menus, tooltips and shortcuts. It leaves out toasts, since Undo is always in the toolbar, and the range slider, which has two thumbs where the handover needs one. The days off, the jobs and the trades are plain lists and not data tables, since they have a fixed order and no columns to compare.
