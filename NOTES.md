# Notes

## Open questions
- **Are two varieties compatible?** The spec only forbids mixing organic with other fruit, but it has stations post the variety. Here a batch has one variety, even at a deadline. To allow a blend, post its loads under one name, such as `mixed`.
- **When is a batch full?** Loads can't be split, so they seldom add up to the capacity exactly. Here a batch is full from 90% of the capacity, and the mill can choose another weight.
- **What if the batch command ends without saying how much oil there was?** Nobody can tell from the folder whether the fruit was pressed. Here the command isn't run again by itself: the batch's waiters go on waiting until the miller records the oil or asks for another try.
- **Can two batches be pressed at once?** Here each batch's command starts as soon as the batch is claimed, so that one which hangs holds up no other. A mill with one press makes its command take turns, as with flock(1).
- **Should a load whose station has stopped still meet its deadline?** Here it can miss it, though other stations are waiting, since a waiter only organizes a batch that has its own load. It can even lose its place to a load with hours to spare: if 500 and 350 kg are due together and 300 kg isn't, whichever waiter looks first decides which goes with the 500. The alternative is that any waiter presses any overdue load, and that due loads get the places first.
- **May the miller overrule a command that hangs?** Here its waiters wait without limit, even if it has reported, and `record` is refused until someone kills it. The alternative is a time limit, or a forced `record`.
- **Should a station that's suspended in mid-change lose its turn?** Here a process that stops while it holds a lock, as by Ctrl-Z during a save, holds up the mill or its batch until it goes on or is killed. So can a paused terminal, if its station has to say that it has waited ten seconds for the board. The alternative is to kill such a process after a time limit.
- **Whose `--press` is run?** Here it's the organizer's, from its own working folder, so every station has to name the same program. The alternative is for `init` to fix one for the mill.
- **May old receipts be cleared away?** Here a receipt's file is all that remembers its ticket, so posting that ticket again after the file is removed presses it again. The alternative is a separate list of used tickets.
- **Should names that look alike be one name?** Here a variety with an invisible character or a doubled space is another variety, and a name can be wholly invisible. A name with a right-to-left mark, as pasted Arabic may have, is refused. The alternative is to drop such characters.
- **Does a mill need exact batches, or 1,000 posts at once?** Both work, but slowly, and deadlines wait meanwhile. README.md has the times. The alternatives are to keep `--full-at` some way below the capacity, and to keep a log in place of one board file.

## Rules that must always hold
1. My load goes into one batch at most, and stays in it, whichever process dies.
2. If I'm told that my load is withdrawn, it isn't pressed. If it's already in a batch, I'm told that instead.
3. No batch weighs more than the mill's capacity.
4. Organic fruit is never in a batch with other fruit.
5. My share follows my load's weight, and a batch's shares add up exactly to the oil recorded.
6. A batch's command is never started a second time unless the miller asks for that.
7. While my station waits, my load is claimed as soon as it helps fill a batch or its deadline arrives, and I get my receipt once the oil is recorded.

## Other rules
- A weight is 0.001 to 1,000,000 kg, and an amount of oil is 0 to 1,000,000 L. More than three decimal places are refused, not rounded.
- A load is never split, so one that's heavier than the capacity is refused. One that fills a batch by itself is pressed at once.
- A deadline that has passed is refused as a likely typo. `--within 0s` presses at once.
- A deadline is when the batch is claimed and its command is started, and not when the pressing ends.
- A waiter notices within a second that its batch's organizer has died, that the command has ended or that the clock was set. It hears of other changes at once, or within a second where inotify isn't available.
- A station whose terminal is paused stops at its next message, and holds up no other. Until it goes on, its load counts as having no waiter.
- If a new load could fill a batch in several ways, the earliest deadline gets a place first, and then the earliest post.
- A batch that's claimed at a deadline has its organizer's load, and then each compatible load that still fits, in that same order.
- A waiter only organizes a batch that has its own load. So a load with no waiter is pressed at its deadline only if it fits with a load that has one. Otherwise `status` shows it as overdue until someone runs `wait`.
- Varieties are compared without regard to case or surrounding spaces, and are shown in lower case.
- A ticket is 1 to 64 ASCII letters, digits, dashes or underscores, and doesn't begin with a dash. It's never used for a second load, even after a withdrawal.
- Posting a ticket again keeps its first deadline, and is refused if its grower, weight, variety or organic status differs.
- Shares are rounded down to the millilitre. The millilitres that are left go to the loads that lost the most by that, or to the earlier post of two.
- A report with no newline, two reports, or one that isn't a valid amount counts as no report. Any line that begins with "oil " is a report, even "oil temperature 27".
- `status` shows a batch as started until a waiter, `record` or `retry` has seen that its command ended.
- `record` and `retry` are refused while the command is running and once the oil is recorded. `record` also accepts a batch whose command was never started.
- A mill's sizes can't be changed. For another press or season, make another folder.
- `init` refuses a folder that has batches or receipts but has lost its board, since batch numbers would be used twice.
- `status` shows deadlines in the machine's time zone. Messages and files give them in UTC.
