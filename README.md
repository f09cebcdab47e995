# olives

Pools small loads of olives into mill batches, on Linux. Each weighing station starts a process that posts its load in a shared folder and waits. The one whose load fills a batch, or that first sees a deadline arrive, claims the batch and runs the mill's batch command. Every waiter then prints a receipt for its grower's share of the oil. There's no server.

## Try it
Build it with `stet build`, and copy tmp/main to a folder in your PATH as `olives`. Then, in an empty folder:

```sh
printf '#!/bin/sh\necho oil 171.2\n' > press && chmod +x press
olives mill init --capacity 1000
olives mill post n1 --grower Fatima --kg 250.5 --variety picholine --within 4h --press ./press &
olives mill post s1 --grower Youssef --kg 700 --variety picholine --within 2h --press ./press
wait
```

Together they fill a batch, so both return. Fatima's station prints:

```text
ticket  n1
grower  Fatima
olives  250.500 kg of picholine, not organic
batch   1, which made 171.200 L from 950.500 kg
share   45.119 L
```

## Commands
Each begins with `olives FOLDER`, and has a `--help`.

| Command | What it does |
|-|-|
| `init --capacity KG [--full-at KG]` | Makes the shared folder. By default, a batch is full from 90% of its capacity. |
| `post TICKET --grower NAME --kg KG --variety NAME [--organic] --within 4h --press PROGRAM` | Posts a load and waits for its receipt. For a fixed deadline, give `--by 2027-11-20T16:30:00+01:00` in place of `--within`. It's safe to repeat. |
| `wait TICKET --press PROGRAM` | Goes back to waiting for a load, or prints its receipt again. |
| `withdraw TICKET` | Takes a load back, unless it's already in a batch. Stopping a waiter, even by Ctrl-C, doesn't withdraw its load. |
| `status` | Lists the loads that have no receipt yet and aren't withdrawn. |
| `record BATCH LITRES` | Records the oil of a stuck batch. |
| `retry BATCH` | Has one of a stuck batch's waiters run its command again. |

The exit code is 0 for success, 1 for a refusal or a failure, 2 for a wrong command line, and 3 from a waiter whose load was withdrawn. Receipts are also kept as JSON, in FOLDER/receipts.

## The batch command
`--press` names a program, which gets no arguments. It finds its batch in the variables `BATCH_NUMBER`, `BATCH_KG`, `BATCH_VARIETY` and `BATCH_ORGANIC` (`yes` or `no`). Its input has a line for each load: the ticket, the kilograms and the grower, with tabs between them.

When the pressing is over, it prints one line such as `oil 171.2`, in litres. That line is what counts, whatever the exit code. All that it prints is kept in FOLDER/batches/NUMBER.

If the organizer dies, the command runs on, and another waiter records its oil. If the command ends without that line, as in a power cut, the batch is *stuck*. Its loads stay together and its waiters go on waiting, until the miller uses `record` or `retry`. The command counts as running while anything has its standard output open, so redirect that of a daemon that it starts.

## What's proved
- The loads that the board gives for a batch weigh no more than the capacity, and have one variety and one organic status.
- Only a waiting load can be claimed or withdrawn. A claimed load stays in its batch until its oil is recorded, and no load joins that batch later.
- The board accepts a batch's start only once, unless the batch was stuck and is retried. Recorded oil doesn't change.
- Given a batch's loads and oil, each load gets one share, which is less than a millilitre from its exact part by weight, and the shares add up exactly to the oil.

These are about one board in memory, and the board's file is also checked for overfull and mixed batches whenever it's read.

## What's only tested
- That processes take turns with the board, and that it and the receipts survive kills, power cuts and a failing disk. The tests run the program on a simulated machine, and as 200 real stations at once with kills and withdrawals.
- That a batch is claimed as soon as one can be filled or a deadline arrives. The search is compared with one that tries every choice.
- Running the command, reading its report, and filing and printing receipts.

It has only been tried on one machine's local disk, with one user. Stations that are different users need a common group and a umask of 002, and a network folder needs working `flock` locks. On four cores, 200 stations that post at once are served in about 5 seconds, and 1,000 in about 2 minutes. With `--full-at` equal to the capacity and 1,000 loads weighed to the gram, one post has taken 25 seconds.
