# olives

Pools small loads of olives into mill batches, on Linux. Each weighing station starts a process that posts its load in a shared folder and waits. The one whose load fills a batch, or that first sees a deadline arrive, claims the batch and runs the mill's batch command. Every waiter then prints a receipt for its grower's share of the oil. There's no server.

## Try it
Build it with `stet build`, and copy tmp/main to a folder in your PATH as `olives`. Then, in an empty folder:

```sh
printf '#!/bin/sh\necho oil 171.2\n' > press && chmod +x press
olives mill init --capacity 1000
olives mill post n1 --grower Fatima --kg 250.5 --variety picholine --within 4h --press ./press &
olives mill post s1 --grower Youssef --kg 700 --variety picholine --within 2h --press ./press
wait
```

Together they fill a batch, so both return. Fatima's station prints:

```text
ticket  n1
grower  Fatima
olives  250.500 kg of picholine, not organic
batch   1, which made 171.200 L from 950.500 kg
share   45.119 L
```

## Commands
Each begins with `olives FOLDER`, and has a `--help`.

| Command | What it does |
|-|-|
| `init --capacity KG [--full-at KG]` | Makes the shared folder. By default, a batch is full from 90% of its capacity. |
| `post TICKET --grower NAME --kg KG --variety NAME [--organic] --within 4h --press PROGRAM` | Posts a load and waits for its receipt. For a fixed deadline, give `--by 2027-11-20T16:30:00+01:00` in place of `--within`. It's safe to repeat. |
| `wait TICKET --press PROGRAM` | Goes back to waiting for a load, or prints its receipt again. |
| `withdraw TICKET` | Takes a load back, unless it's already in a batch. Stopping a waiter, even by Ctrl-C, doesn't withdraw its load. |
| `status` | Lists the loads that have no receipt yet and aren't withdrawn. |
| `record BATCH LITRES` | Records the oil of a stuck batch. |
| `retry BATCH` | Has one of a stuck batch's waiters run its command again. |

The exit code is 0 for success, 1 for a refusal or a failure, 2 for a wrong command line, and 3 from a waiter whose load was withdrawn. Receipts are also kept as JSON, in FOLDER/receipts.

## The batch command
`--press` names a program, which gets no arguments and can't be inside the shared folder. It finds its batch in the variables `BATCH_NUMBER`, `BATCH_KG`, `BATCH_VARIETY` and `BATCH_ORGANIC` (`yes` or `no`). Its input has a line for each load: the ticket, the kilograms and the grower, with tabs between them.

When the pressing is over, it prints one line such as `oil 171.2`, in litres. That line is what counts, whatever the exit code, and no other may begin with the word `oil`. All that it prints is kept in FOLDER/batches/NUMBER, as `output` and `errors`. A retry first moves the earlier try's output to `output-1`, `output-2` and so on.

If the organizer dies, the command runs on, and another waiter records its oil. If the command ends without that line, as in a power cut, the batch is *stuck*. Its loads stay together and its waiters go on waiting, until the miller uses `record` or `retry`. The command counts as running while anything has its standard output open, so redirect that of a daemon that it starts. That output is a file, so writing to it with `> /dev/stdout` erases what was printed before, and `>> /dev/stdout` doesn't.

## What's proved
Of the board, which holds the loads and batches:
- The loads that it gives for a batch weigh no more than the capacity, and have one variety and one organic status.
- Only a waiting load can be claimed or withdrawn. A claimed load stays in its batch until its oil is recorded, and no load joins that batch later.
- A post makes a batch exactly when some choice of compatible waiting loads fills one with the new load. That batch is full, and has the new load.
- Asked about a waiting load, it makes a batch exactly when that load's deadline has arrived, or that of a compatible waiting load that fits with it. The batch has that load and one whose deadline has arrived, and has no room for any compatible load that's left waiting.
- It accepts a batch's start only once, unless the batch was stuck and is retried. Told that the command has ended, it records exactly the oil that was reported, or marks the batch as stuck if none was. Recorded oil doesn't change.
- It gives one receipt for each load of a pressed batch, and none for any other load. The receipt has that load, its batch's number, and that batch's weight and recorded oil. Each share is less than a millilitre from its exact part by weight, and a batch's shares add up exactly to its oil.

Of the code around it:
- Only the commands `retry`, `record` and `withdraw` ask the board for those steps, and only for the batch, amount or ticket that they were given.
- The launcher only turns into the batch command after the board has accepted that batch's start.
- The code that changes the board, claims a batch or launches one prints nothing, except to tell of a long wait for a lock. That a paused terminal therefore holds up no other station is only tested.
- A settled load is only dropped from the board after a durable save of its outcome has succeeded.
- Two posts count as one delivery exactly when they differ in nothing but the deadline.

These proofs are about one process, and the board that it has in memory. They don't say that a call ends or can't panic, nor that a waiter makes the call in time.

## What's checked as it runs
The board's file is refused as damaged if it has an empty, overfull or mixed batch, or a load that's heavier than the capacity.

## What's only tested
- That processes take turns with the board, and that it and the receipts survive kills, power cuts and a failing disk. So that a command runs only once, and a withdrawal either wins or is refused, rests on these tests as well as the proofs. They run the program on a simulated machine, and as 200 real stations at once with kills and withdrawals.
- That a waiter acts at its deadline, takes over within a second from an organizer that has died, and files the receipts if whoever recorded the oil died first.
- Which loads get the places when there's a choice, and who gets an odd millilitre.
- Reading the command line, and finding the earlier post of a ticket.
- Running the command and reading its report, including that a retry keeps an earlier try's output and never reads it.
- That `init` refuses a mill that has lost its board.
- The names and contents of the receipts' files, the files' permissions, and what's printed.

It has only been tried on one machine's local disk, with one user. Stations that are different users need a common group and a umask of 002, and a network folder needs working `flock` locks. On four cores, 200 stations that post at once are served in about 5 seconds, and 1,000 in about 2 minutes. With `--full-at` equal to the capacity and loads weighed to the gram, a post can take seconds, and other stations wait for it: 1.6 with about 100 small loads for 5,000 kg, and 25 with 1,000 loads. With 40 large loads for 100,000 kg, one took 7 seconds and 1.8 GB.
