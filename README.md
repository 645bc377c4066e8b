# Empty House Sale Planner

A page for an auctioneer and an executor at a kitchen table. It works backward from the day that the keys are handed over, and shows which ways of selling a house's contents are still possible.

It's written in Stet, whose pages are experimental, and has only been tried in Chromium. There's no server, and the plan is saved in the browser.

    stet run --watch    # serves it at http://127.0.0.1:8080
    stet prove          # proves the claims
    stet test           # runs the tests
    stet release        # writes the site to site/dist

## An open question

**Should days in hand rule a plan out?** Their ticket doesn't say what happens to a plan that empties the house by the handover, but can't finish that early. SPEC.md says that an option is available exactly when some plan with it empties the house in time, so for now they're only an aim. Such a plan stays available and can be printed. Its timetable keeps as many days as it can, and the sheet says how many that is. The sample, once settled, has time for 2.

## Using it

- **Set the facts.** Touch the handover day, the description of the house or the day that work can begin. You can also drag the key along the timeline.
- **Enter the days off.** Touch the phrase that sums them up, to add, change or remove an entry, or to shut on bank holidays. The bank holidays are those of England and Wales.
- **Keep some days in hand.** Touch the phrase about them, and give a whole number from 0 to 14. Unless it's 0, the sheet says when the last job is.
- **Touch a phrase to choose it.** The paragraph closes up, whatever has become impossible is struck through, and the costs narrow. Touch a choice to change it or leave it open.
- **Touch a struck phrase to ask why not.** The page gives the reason, the choices that would have to give, any day off that could go instead, and the later handover that would keep them all, if there is one. After Agree, the keyboard's focus is on that phrase, or after a clash on the line that says how the plan stands.
- **Settle the rest for us** takes the remaining plan that leaves most for the estate. That's the one that is hatched on the timeline.
- **Print** gives a sheet to sign. The browser's own Print leaves out any dialog that's open. Undo takes back any change since the page was opened, unless another tab has changed the plan.

## The rules, and what's proved

A plan *works* if it meets none of the objections in `objections.stet`, and some timetable does its jobs in order, one a day, on their days of the week, on no day off that stops them, with their notice, and before the day of the handover.

- A shut house stops every job but online bidding and its close. With the switch on, a bank holiday shuts the house.
- The auctioneer's being away stops cataloguing, previews, auctions at the house, carting to the saleroom and buyers' collecting.
- Notice counts every day, and days off change no cost. The saleroom's auction ignores entries, but with the switch on it waits for a Wednesday that isn't a bank holiday.
- There may be 20 entries, each with a name of 1 to 40 characters, and covering 1 to 31 days.
- An entry only changes or goes by editing, Undo, Redo, or agreeing to an offer that names it. One is offered only if it's ticked, and its going is enough by itself.

The timetable that's drawn and printed leaves the *days in hand* free of jobs, just before the handover. Otherwise each job is as late as it can be.

- Every day counts, including weekends and days off. The go-ahead, the days to spare and the saleroom's auction follow from the jobs' dates, and the headline and the key stay on the handover.
- If keeping them all would put the go-ahead before work can begin, the timetable keeps as many as it can, and the sheet says how many. A plan that's too slow anyway is drawn back from the handover itself.
- They have no part in whether a plan works. So they change no choice, other fact or cost, nor what's struck, marked, offered, pencilled in or printable.
- The number is saved, and only its own form, Undo and Redo change it. The sample and older saved plans have 0.

These are proved of the functions behind the page, for every house and date, whenever a call returns.

| Rule | Where, in site/src |
|-|-|
| An option is available exactly when some complete plan that works has it, along with the choices on the other topics. | `ways.stet` |
| An option that isn't chosen is on the list to strike through exactly when it isn't available. A choice is on it exactly when it's marked. | `marks.stet` |
| Working backward finds the last possible day for the go-ahead. No other timetable allows a later one. | `timetable.stet` |
| No job in a timetable that's drawn, printed or counted as possible is on a day that stops it, and days off stop just the jobs that are listed above. Which days are bank holidays is only tested. | `stoppages.stet`, `timetable.stet` |
| The timetable that's drawn leaves the days in hand free of jobs, or else as many of them as any timetable for that plan could. Otherwise its days are as late as they can be. | `in_hand.stet`, `diary.stet` |
| Days in hand never put the go-ahead before work can begin for a plan that has time, and never cut a job's notice short. | `diary.stet` |
| The day that's given for the last job is the timetable's last. Too few days in hand are reported exactly when a job falls in them. The number that's reported is how many are free, and no timetable that begins in time has more. Putting that into words is only tested. | `diary.stet` |
| What's typed for the days in hand is taken exactly when it reads as a whole number from 0 to 14. Nothing else that's done to a sheet changes the number. | `in_hand.stet`, `sheet.stet` |
| The saleroom's auction is on a Wednesday, and with the switch on it's never on a bank holiday. That it's the first such day is only tested. | `diary.stet` |
| An entry is taken exactly when it's within the limits and there's room for it, and it's kept as it was typed, with its name trimmed. Adding, changing or removing one changes no other entry, fact or choice, and a refusal changes nothing. | `drafts.stet`, `sheet.stet` |
| Nothing else that's done to a sheet touches an entry, except agreeing to give one up. That removes just that entry and makes its trade, or does neither. | `sheet.stet` |
| An entry is offered exactly when it's ticked, and its going alone would let what was asked about and the other choices be kept. Agreeing to it is accepted, and costs no choice but the one that the wanted option replaces. The offers' order is only tested. | `offers.stet` |
| The days to spare count from today or the day that work can begin, whichever is later, so none of them has passed. Reading today's date is only tested. | `diary.stet` |
| Every plan's work has cataloguing, and the chosen kind of sale or the carting to it. A preview at the house gets its time. What's sold there is collected or delivered afterward, and with reserves there's hauling. A piano gets the movers that its choice needs. The jobs keep their order, and the leftovers go last, to whoever was chosen. | `emptying.stet` |
| No plan that works brings an open sale, an open preview or all the online buyers at once down a narrow lane. A piano always gets movers, and reserves always get hauling or carting days. | `work.stet` |
| Changing a fact changes no choice, and no other fact. Leaving a topic open removes only its choice. | `sheet.stet` |
| Each plan that's suggested as a trade works, and gives up no choice needlessly. Any plan that would do gives up all that one of them does. | `trades.stet` |
| Every choice that a trade swaps has a reason, whose objection or lack of time really stops that trade's plan with the choice put back. The swap gets one of its own exactly when none of the dialog's other reasons does that. Putting the reasons into words is only tested. | `obstacles.stet`, `offers.stet` |
| The plan that's called the quickest has the option that was asked about, and no plan that has it and meets no objection could begin later. | `obstacles.stet` |
| Accepting a trade removes and adds exactly what it names, and never leads to a dead end. One that's refused changes nothing. | `sheet.stet` |
| The trade behind each Agree button is accepted by the sheet that it was offered for. It brings in the option that was asked about and makes the swaps that are listed, and no other change. | `offers.stet` |
| The search for a later handover finds one whenever one would leave time, and it's the first such day. Agreeing to it is accepted, and costs no choice but the one that the wanted option replaces. | `obstacles.stet`, `offers.stet` |
| Picking an option is accepted exactly when it's available, and changes only its own topic. | `offers.stet` |
| While the choices fit, the plan on the timeline keeps them and works, and no such plan is estimated to leave more. The cost ranges are taken from just the plans that are still possible. Settling the rest takes its options for the open topics, and keeps every choice. | `outlook.stet`, `offers.stet` |
| So long as any plan works, some choices are marked exactly when they can't all be kept, each marked choice has a part in a clash, and the unmarked ones can all be kept. Otherwise they're all marked. A choice about a piano that isn't there never is. | `marks.stet` |
| A plan may be printed exactly when every topic is settled and it works. | `sheet.stet` |

**Checked by the compiler:** only `sheet.stet` edits a sheet, and declining a trade never touches the saved one. The handlers in `planner.stet` that change a fact can't save a trade, leave a topic open or start over. Only the handlers for saving, removing and giving up an entry can call the functions that change or remove one.

**Checked as the page runs:** a saved sheet has at most one choice for each topic, dates from 2000 to 2999, 0 to 14 days in hand and days off within their limits, or the page starts from the sample. The marks and the offers come from plans that were found for the sheet's own facts.

**Only tested:**

- The proofs stop at the lists and trades that the views are given. It's tested that the page draws those, that each control calls the right handler with the right values, and that the result is saved. So is the refusal that the browser's own Print gets in place of a plan that isn't ready.
- The proofs take the invented figures as they find them. Tests give each option's days for every size of house and kind of road, each job's notice and days of the week, each option's money, and how many plans each objection rules out. If you change a figure, change its test too.
- The bank holidays are compared with a plain list for every year from 1997 to 3000.
- How the days off are summed up, marked and listed, and which reason a refusal gives. When the dialog blames them, and which entries and handover it offers, are compared with a plain model on 120 random sheets.
- With every number of days in hand, the jobs' dates and the go-ahead are compared with a plain model on generated plans. On 30 random sheets, the sentences about them are compared with the strip, and changing the number has to leave the choices, marks, costs and Print alone.
- That the dialog shows a later handover whenever one would help, which of two trades that give up the same choices pays better, the sums in the cost ranges, the timeline's dates and the wording of the reasons.
- When the dialog speaks of the quickest way, and that a swap's line gives all of its objections. What the dialog says is compared with a plain model on 60 random sheets.
- The dates' years, where the focus goes, what's printed while something is open, and the notice about a plan that couldn't be read. The timeline's labels are measured in Chromium, at six widths from 320 pixels, and at three with 14 days in hand or up to 20 months of days off.
- Undo, and that the key moves just as far as it's dragged. A form saves only what was edited in it, and no control saves an old sheet over another tab's change.
- The timetable and the marked choices are compared with plain models on generated inputs, and so is the whole page, through five sittings of 40 steps, two of them with days off.

**Only tried by hand:** that pressing Print starts the browser's printing, and that the page reads the date again when it comes back into view.

## What was decided

- The sample house, the durations and the fees are invented. They're in `estate.stet`, `jobs.stet`, `options.stet` and `work.stet`. The page doesn't know about tax.
- The bank holidays are the eight regular ones of England and Wales, with their substitute days. One that's added or moved for a single year has to be entered by hand.
- An entry's dates are from 2000 to 2999, like the page's others. Its name is counted in characters as they're seen, so an accented letter or an emoji is one.
- The phrase among the facts counts the days that the entries cover, each once, wherever they fall. It mentions bank holidays without counting them.
- A day off has a cross on the timeline and a bar under it, whichever kind it is. The list below gives an entry's whole dates, even if the timeline only reaches some of them. It doesn't say which are ticked.
- If another tab changes or removes an entry while its form is open, Save is refused and says so. Remove and Agree leave such an entry alone.
- When a plan falls short of the days in hand, a sentence follows the last job's: "That leaves only 2 days in hand, and this plan can’t finish any sooner." The pencilled plan is still the one that leaves most for the estate, even if another could keep them all. A later handover that's offered is the first that fits, so it may leave none.
- Jobs go in a fixed order: cataloguing, previews, the sale, pickup, hauling, the piano and the leftovers.
- Selling on site comes in two kinds, so a narrow lane rules out the crowd and not the whole idea.
- At the saleroom, the house is free once it's been carted out and cleared. Previews, unsold lots and pickup take no time at the house there, and the commission covers them.
- Each choice that has to give has a reason. If the dialog's reasons name nothing that goes wrong when just that choice is put back in the trade's plan, a line under the swap does. It says that keeping the choice would take too long, if that's so, and otherwise gives the objections.
- If no trade helps and time is the obstacle, the dialog explains the quickest plan that has what was asked for, which may not be theirs. So it first says that it's the quickest, and how it sells.
- **The page can't know whether work began.** So options, clashes, printing and the time for days in hand count from the day that work can begin, even once it has passed. A plan that nobody began is therefore still called in time, and can be printed, after its go-ahead has gone by. The screen and the paper then say that the go-ahead was due, and that the plan only holds if it was given by then. Only the days to spare count from today, when that's later.
- A date that's written out has its year, unless that's this year. The timeline's short dates have none.
- Where the timeline is short of room, it labels every other week, or fewer if days off stretch it past ten weeks. Crowded job numbers slide to the left of their days, or to the right at the strip's start, in their own order and colours. No number is left out.
- Start over doesn't ask first, since it only reopens the choices, and Undo is beside it. There's one sheet, and Undo doesn't outlast a reload.
- A saved plan that can't be read gives way to the sample, and the screen says so until something is changed. A first visit has no such notice.
- Until something is changed, the sample's dates move with the calendar.
- A plan with an open topic can't be printed either. If no plan at all is quick enough, every choice is marked.

## The code

The rules are in files with no vars or views. `marks.stet` and `offers.stet` work out what the views strike, mark and offer. `planner.stet` has the state, and `app.stet` arranges the views.

The page uses Stet's look, icons, data table, undo, dialog, menus, tooltips and shortcuts. It leaves out toasts, since Undo is always in the toolbar, and the range slider, which has two thumbs where the handover needs one. The days off are plain lists and not data tables, like the jobs and the trades, since they have a fixed order and no columns to compare.
