# Empty House Sale Planner

A page for an auctioneer and an executor at a kitchen table. It works backward from the day that the keys are handed over, and shows which ways of selling a house's contents are still possible.

It's written in Stet, whose pages are experimental, and has only been tried in Chromium. There's no server, and the plan is saved in the browser.

    stet run --watch    # serves it at http://127.0.0.1:8080
    stet prove          # proves the claims
    stet test           # runs the tests
    stet release        # writes the site to site/dist

## Using it

- **Set the facts.** Touch the handover day, the description of the house or the day that work can begin. You can also drag the key along the timeline. A drag is one step to undo, and Undo or Redo in the middle of one ends it.
- **Enter the days off.** Touch the phrase that sums them up, to add, change or remove an entry, or to shut on bank holidays. The bank holidays are those of England and Wales.
- **Keep some days in hand.** Touch the phrase about them, and give a whole number from 0 to 14. Unless it's 0, the sheet says when the last job is.
- **Touch a phrase to choose it.** The paragraph closes up, whatever has become impossible is struck through, and the costs narrow. Touch a choice to change it or leave it open.
- **Touch a struck phrase to ask why not.** The page gives the reason, the choices that would have to give, any day off that could go instead, and the first later handover that would keep them all and isn't before today, if there is one. After Agree, the keyboard's focus is on that phrase, or after a clash on the line that says how the plan stands.
- **Settle the rest for us** takes the remaining plan that leaves most for the estate. That's the one that is hatched on the timeline.
- **Print** gives a sheet to sign. The browser's own Print leaves out any dialog that's open. Undo takes back up to 1,000 changes since the page was opened, unless another tab has changed the plan.

## The rules, and what's proved

A plan *works* if it meets none of the objections in `objections.stet`, and some timetable does its jobs in order, one a day, on their days of the week, on no day off that stops them, with their notice, and before the day of the handover. A job's *notice* is the days that have to pass between the go-ahead and the job.

Days off are the *entries* that you add, and the bank holidays if the *switch* "Shut on bank holidays" is on.

- A shut house stops every job but online bidding and its close. With the switch on, a bank holiday shuts the house.
- The auctioneer's being away stops cataloguing, previews, auctions at the house, carting to the saleroom and buyers' collecting.
- Notice counts every day, and days off change no cost.
- There may be 20 entries, each with a name of 1 to 40 characters, and covering 1 to 31 days.
- An entry only changes or goes by editing, Undo, Redo, or agreeing to an offer that names it. One is offered only if it's ticked as "Could be given up", and its going is enough by itself.

The timetable that's drawn and printed leaves the *days in hand* free of jobs, just before the handover. Otherwise each job is as late as it can be.

- Every day counts, including weekends and days off. The go-ahead, the days to spare and the saleroom's auction follow from the jobs' dates, and the headline and the key stay on the handover.
- If keeping them all would put the go-ahead before work can begin, the timetable keeps as many as it can, and the sheet says how many. A plan that's too slow anyway is drawn back from the handover itself.
- The *last chance* is the go-ahead that the same plan would have with no days in hand. If a fitting plan's go-ahead has passed and its last chance is later, the sheet gives both. It says that the house can still be emptied in time, until the last chance has passed too. That goes for a pencilled plan as well as a settled one.
- They have no part in whether a plan works. So they change no choice, other fact or cost, nor what's struck, marked, offered, pencilled in or printable.
- The number is saved, and only its own form, Undo and Redo change it. The sample and older saved plans have 0.

The saleroom's auction is on the first Wednesday that's at least a week after both the carting and the movers of a piano that "sells with the rest". A piano that goes to a specialist or stays in the family doesn't delay it. It ignores entries, but with the switch on it waits for a Wednesday that isn't a bank holiday.

The rules in the table are proved for every house and date. A *trade* is an offer to swap some choices for others. The proofs have two limits in common:

- They cover the answers that the page works out. Drawing those, putting them into words, saving and Undo are only tested, and nothing proves that an answer always comes.
- "Works" and "in time" count from the day that work can begin, even once it has passed, and take no account of the days in hand.

| Rule | Where, in site/src |
|-|-|
| An option is available exactly when some complete plan that works has it, along with the choices on the other topics. | `ways.stet` |
| An option that isn't chosen is struck through exactly when it isn't available. A chosen one is struck through exactly when it's marked as clashing. | `marks.stet` |
| The go-ahead that's shown leaves every job its notice. It falls before the day that work can begin exactly when the plan is too slow. That it's as late as the jobs' dates allow is only tested. | `timetable.stet`, `diary.stet` |
| A go-ahead leaves time for the plan that's drawn exactly when it's given by the last chance. That's never before the go-ahead that's shown, and is the same day if the plan is too slow. Which sentence the sheet gives about them is only tested. | `diary.stet` |
| No job in a timetable that's drawn, printed or counted as possible is on a day that stops it, and days off stop just the jobs that are listed above. Which days are bank holidays is only tested. | `stoppages.stet`, `timetable.stet` |
| For a plan that's in time, the timetable leaves the days in hand free of jobs, or as many of them as that plan can. Within that, its working days are as late as they can be. That it shows the right job on each of those days is only tested. | `in_hand.stet`, `diary.stet` |
| The day that's given for the last job is the timetable's last. The sheet reports too few days in hand exactly when a job falls in them. It then gives the number that are free, and that plan can't keep more. Another plan might. | `diary.stet` |
| What's typed for the days in hand is taken exactly when it reads as a whole number from 0 to 14. Nothing else that's done to a sheet changes the number. | `in_hand.stet`, `sheet.stet` |
| The saleroom's auction is on a Wednesday, and with the switch on it's never on a bank holiday. It's at least a week after every day that the timetable gives to the carting, or to moving a piano that sells with the rest. That it's the first such Wednesday, and that just the saleroom's plans have one, is only tested. | `diary.stet`, `saleroom.stet` |
| An entry is taken exactly when it's within the limits and there's room for it, and it's kept as it was typed, with its name trimmed. Adding, changing or removing one changes no other entry, fact or choice, and a refusal changes nothing. | `drafts.stet`, `sheet.stet` |
| Nothing else that's done to a sheet touches an entry, except agreeing to give one up. That removes just that entry and makes its trade, or does neither. | `sheet.stet` |
| The page offers to give up an entry exactly when it's ticked, and giving up just that one would make room for the option that was asked about and the other choices. Agreeing is never refused, and costs no choice but the one that the option replaces. The offers' order is only tested. | `offers.stet` |
| The days to spare count from today or the day that work can begin, whichever is later, so none of them has passed. Reading today's date is only tested. | `diary.stet` |
| Every plan's work has cataloguing, and the chosen kind of sale or the carting to it. A preview at the house gets its time. What's sold there is collected or delivered afterward, and with reserves there's hauling. A piano gets the movers that its choice needs. The jobs keep their order, and the leftovers go last, to whoever was chosen. | `emptying.stet` |
| No plan that works brings an open sale, an open preview or all the online buyers at once down a narrow lane. A piano always gets movers, and reserves always get hauling or carting days. | `work.stet` |
| Changing a fact changes no choice, and no other fact. Leaving a topic open removes only its choice. | `sheet.stet` |
| Each trade that's suggested leads to a plan that works, and gives up no choice needlessly. None is missed: any other way would give up the same choices as one of them, or those and more. | `trades.stet` |
| For every choice that a trade swaps, the dialog has a true reason why that trade can't keep it. The swap gets a line of its own exactly when the reasons at the top don't cover it. That all of those at the top are true, with their dates, is only tested. | `obstacles.stet`, `offers.stet` |
| The plan that's called the quickest has the option that was asked about, and no plan that has it and meets no objection could begin later. | `obstacles.stet` |
| Accepting a trade removes and adds exactly what it names, and never leads to a dead end. One that's refused changes nothing. | `sheet.stet` |
| Agreeing to a trade is never refused, unless the sheet has changed since it was offered. It brings in the option that was asked about and makes the swaps that are listed, and no other change. | `offers.stet` |
| The search for a later handover finds one whenever a day that isn't before today would leave time, and it's the first such day. That the dialog always offers that day is only tested. Agreeing to the day that it offers is never refused, and costs no choice but the one that the wanted option replaces. | `obstacles.stet`, `offers.stet` |
| Picking an option is accepted exactly when it's available, and changes only its own topic. | `offers.stet` |
| While the choices fit, the plan on the timeline keeps them and works, and no such plan is estimated to leave more. The cost ranges are taken from just the plans that are still possible. Settling the rest takes that plan's options for the open topics, and keeps every choice. | `outlook.stet`, `offers.stet` |
| Choices are marked exactly when they can't all be kept. Each marked one has a part in a clash, and the unmarked ones can all be kept. If no plan at all works, every choice is marked. A choice about a piano that isn't there is never marked. | `marks.stet` |
| A plan may be printed exactly when every topic is settled and it works. | `sheet.stet` |

**Checked by the compiler:** only `sheet.stet` edits a sheet, and declining a trade never touches the saved one. Nothing saves a sheet but Undo, Redo and the one function that keeps their history. The handlers in `planner.stet` that change a fact can't save a trade, leave a topic open or start over. Only the handlers for saving, removing and giving up an entry can call the functions that change or remove one.

**Checked as the page runs:** a saved sheet has at most one choice for each topic, dates from 2000 to 2999, 0 to 14 days in hand and days off within their limits, or the page starts from the sample. The marks and the offers come from plans that were found for the sheet's own facts.

**Only tested:**

- That the page draws the proved answers, that each control calls the right handler with the right values, and that the result is saved. Also, that the browser's own Print gets a refusal in place of a plan that isn't ready.
- The proofs take the invented figures as they find them. Tests give each option's days for every size of house and kind of road, each job's notice and days of the week, each option's money, and how many plans each objection rules out. If you change a figure, change its test too.
- The bank holidays are compared with a plain list for every year from 1997 to 3000.
- How the days off are summed up, marked and listed, and which reason a refusal gives. When the dialog blames them, and which entries and handover it offers, are compared with a plain model on 120 random sheets.
- With every number of days in hand, the jobs' dates and the go-ahead are compared with a plain model on generated plans. So is what's said of the go-ahead, on each day until the last chance has passed. On 30 random sheets, the sentences about them are compared with the strip, and changing the number has to leave the choices, marks, costs and Print alone.
- Which of two trades that give up the same choices pays better, the sums in the cost ranges, and how the timeline's dates and the reasons are written.
- When the dialog speaks of the quickest way, and that a swap's line gives all of its objections. What the dialog says is compared with a plain model on 60 random sheets.
- The dates' years, where the focus goes, what's printed while something is open, and the notice about a plan that couldn't be read. The timeline's labels are measured in Chromium, at six widths from 320 pixels, and at three with 14 days in hand or up to 20 months of days off. So is the toolbar, from 320 pixels to nearly 2,000, with a touch screen and with a mouse.
- Undo, whatever happens during a drag, and that the key moves just as far as it's dragged. A form saves only what was edited in it, and no control saves an old sheet over another tab's change.
- The timetable and the marked choices are compared with plain models on generated inputs, and so is the whole page, through five sittings of 40 steps, two of them with days off.

**Only tried by hand:** that pressing Print starts the browser's printing, and that the page reads the date again when it comes back into view.

## What was decided

- The sample house, the durations and the fees are invented. They're in `estate.stet`, `jobs.stet`, `options.stet` and `work.stet`. The page doesn't know about tax.
- The bank holidays are the eight regular ones of England and Wales, with their substitute days. One that's added or moved for a single year has to be entered by hand.
- An entry's dates are from 2000 to 2999, like the page's others. Its name is counted in characters as they're seen, so an accented letter or an emoji is one.
- The phrase among the facts counts the days that the entries cover, each once, wherever they fall. It mentions bank holidays without counting them.
- A day off has a cross on the timeline and a bar under it, whichever kind it is. The list below gives an entry's whole dates, even if the timeline only reaches some of them. It doesn't say which are ticked.
- If another tab changes or removes an entry while its form is open, Save is refused and says so. Remove and Agree leave such an entry alone.
- **Days in hand are only an aim, and never rule a plan out.** A plan that empties the house by the handover, but can't finish that early, stays available and can be printed. The pencilled plan ignores them, and is the one that leaves most for the estate even if another could keep them all. A later handover that's offered ignores them too, so it may leave none.
- When a plan falls short of the days in hand, a sentence follows the last job's: "That leaves only 2 days in hand, and this plan can’t finish any sooner."
- Jobs go in a fixed order: cataloguing, previews, the sale, pickup, hauling, the piano and the leftovers.
- Selling on site comes in two kinds, so a narrow lane rules out the crowd and not the whole idea.
- At the saleroom, the house is free once it's been carted out and cleared. Previews, unsold lots and pickup take no time at the house there, and the commission covers them.
- Each choice that has to give has a reason. If the dialog's reasons name nothing that goes wrong when just that choice is put back in the trade's plan, a line under the swap does. It says that keeping the choice would take too long, if that's so, and otherwise gives the objections.
- If no trade helps and time is the obstacle, the dialog explains the quickest plan that has what was asked for, which may not be theirs. So it first says that it's the quickest, and how it sells.
- **The page can't know whether work began.** So options, clashes, printing and the time for days in hand count from the day that work can begin, even once it has passed. A plan that nobody began is therefore still called in time, and can be printed, after its go-ahead has gone by. The screen and the paper then say that the go-ahead was due, and once the last chance has gone by, that the plan only holds if it was given by then. The days to spare count from today, when that's later, and a later handover is never offered before today.
- A ticked day off can be offered even after it has passed, since the page can't know whether work began.
- Once the go-ahead has passed, the last job and the auction are still those of the timetable that's drawn.
- A date that's written out has its year, unless that's this year. The timeline's short dates have none.
- Where the timeline is short of room, it labels every other week, or fewer if days off stretch it past ten weeks. Crowded job numbers slide to the left of their days, or to the right at the strip's start, in their own order and colours. No number is left out.
- Where the toolbar's buttons don't fit beside the page's name, they go on a row below it.
- Start over doesn't ask first, since it only reopens the choices, and Undo is beside it. There's one sheet, and Undo doesn't outlast a reload.
- If something else changes the plan during a drag, such as another tab, the drag goes on, and the rest of it is a new step to undo.
- A saved plan that can't be read gives way to the sample, and the screen says so until something is changed. A first visit has no such notice.
- Until something is changed, the sample's dates move with the calendar.
- A plan with an open topic can't be printed either. If no plan at all is quick enough, every choice is marked.

## The code

The rules are in files with no vars or views. `marks.stet` and `offers.stet` work out what the views strike, mark and offer. `planner.stet` has the state, and `app.stet` arranges the views.

The page uses Stet's look, icons, data table, undo, dialog, menus, tooltips and shortcuts. It leaves out toasts, since Undo is always in the toolbar, and the range slider, which has two thumbs where the handover needs one. The days off are plain lists and not data tables, like the jobs and the trades, since they have a fixed order and no columns to compare.
