# Notes

## Open questions
- **Are two varieties compatible?** The spec only forbids mixing organic with other fruit, but it has stations post the variety. Here a batch has one variety, even at a deadline. To allow a blend, post its loads under one name, such as `mixed`.
- **When is a batch full?** Loads can't be split, so they seldom add up to the capacity exactly. Here a batch is full from 90% of the capacity, and the mill can choose another weight.
- **What if the batch command ends without saying how much oil there was?** Nobody can tell from the folder whether the fruit was pressed. Here the command isn't run again by itself: the batch's waiters go on waiting until the miller records the oil or asks for another try.
- **Can two batches be pressed at once?** Here each batch's command starts as soon as the batch is claimed, so that one which hangs holds up no other. A mill with one press makes its command take turns, as with flock(1).

## Rules that must always hold
1. My load goes into one batch at most, and stays in it, whichever process dies.
2. If I'm told that my load is withdrawn, it isn't pressed. If it's already in a batch, I'm told that instead.
3. No batch weighs more than the mill's capacity.
4. Organic fruit is never in a batch with other fruit.
5. My share follows my load's weight, and a batch's shares add up exactly to the oil recorded.
6. A batch's command is never started a second time unless the miller asks for that.
7. While my station waits, my load is claimed as soon as it helps fill a batch or its deadline arrives, and I get my receipt once the oil is recorded.
