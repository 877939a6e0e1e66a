# Reviews

## 2027-01-07, after transfers (270530e)
**No bug found.**

### What I tried
- An optimized build against a model of my own, written from the spec and the tickets: 110,000
  random batches of all ten changes, with ties, refusals, moved branches, and the extreme ids and
  counts. Every result and reading agreed. Another seed, with the refused batches left out, gave the
  same results in the same order.
- Time and memory: 500,000 holds on one line and on many, sent away one at a time and all at once,
  ids and items in large strides, a turnover of 1.8 million branches with refused batches between,
  and a batch of 5 million lines with one transfer and without. None of those took over 3 s a phase.
- bench/trading.stet before and after transfers, which has the same checksum and is no slower.
- README.md's three examples, through `stet add` in another project. They print what it shows.

### For the owner to decide
Each of these follows the tickets or README.md, but could hurt a user.

1. **A held garment can be sent away and still be collected, which sells the display.** Branch 20 has
   2 on hand and branch 30 has 1, and each keeps 1 for display. Requests 1 and 2 want the coat, and 1
   holds it at 20. One batch transfers one from 20 to 30, holds for 2 at 30, and collects both. It's
   accepted and reports nothing. One spare coat has served two customers, and branch 20 has 0 on
   hand. If the transfer is in a batch of its own, hold 1 breaks and can't be collected. If the
   collection comes first, the transfer is refused. Likewise, with two holds on two spare coats, a
   batch that sends one and collects the newer hold breaks the older. Refusing to send held garments
   (the open question in NOTES.md) would stop both, though a correction can do the same.
2. **A collection sells what was held, even if the request has just changed its size.** Request 1
   holds a size 12. One batch corrects it to size 14 and collects it. The size 12 is sold, and
   nothing is reported. In two batches, the hold would break first.
3. **Requests stay costly to correct once their branches have moved region.** With 2,000 branches
   offering a coat and 20,000 requests for it, a batch that corrects where each was asked takes
   0.05 s. After they've all moved to another region, it takes 13 s and 3.6 GB, and reports nothing.
   So does the move. With 500 branches and 10,000 requests, it's 1.4 s and 450 MB.
4. **With the default seed, chosen ids can stall a batch.** Adding 100,000 requests whose ids were
   picked to collide took 14 s. With a random seed it took 0.08 s. README.md says when to pass one.
5. **A negative count panics, and isn't refused.** That happens where the caller builds the
   `Transfer`, so one that reads counts from outside has to check them first.

## 2027-01-07, a second look (3e582d3)
**No bug found.**

### What I tried
- JavaScript and Wasm builds, through a wrapper, against a new model: 24,000 random batches of up to
  5,000 changes, with holds, transfers and refusals on both sides of a region's 3,072nd branch and
  the chain's 65,536th. Every result and reading agreed. A native build, called from Python with
  other seeds, gave the same results in the same order.
- Copying a join, changing the original and going back to the copy, 480 times in those runs. And 300
  tasks that share a join and race to hold and collect 19 spare coats: 19 were served.
- A long life: 40 million requests that come and go, with 1,790 or 220,000 open. Neither time nor
  memory crept up. On the way to 4 million holds, no hold or transfer took over 3 ms.
- Big batches that cancel, among 100,000 requests for a coat at 500 branches: reloading its lines,
  holding and releasing for everyone, and transfers in a ring. Each reported nothing, within 0.1 s.
- Batches of 300,000 holds whose ids, items and branches follow 11 patterns, with a seed. None took
  over 0.5 s. I didn't choose ids to collide in Stet's own `Map`, which such a batch also uses.
- The demo, every shape of the benchmark, and sparse stock. Memory is as README.md says, and times
  were up to a third longer. bench/trading.stet's usage line has stray quotes around its shapes.

### For the owner to decide
The five above are still open. These are in the gap that README.md names under "Memory".

6. **An empty result can take megabytes.** 10,000 requests for a coat were all asked at branch 1, as
   they might be at a web shop. Its line goes from 1 on hand to 2 and back, with 1 for display, in
   10,000 batches of one change. Nothing is reported, which is right. But a caller who keeps those
   results has 2.5 GB allocated, against 2 MB without the requests. A native program only touches
   49 MB of it. Under a host's limit of 1 GiB the call is stopped, and in Wasm 20,000 such results
   run out of memory. A caller who drops each result is fine.
7. **Running out of memory loses the whole join, and not just the batch.** With 100,000 requests for
   a coat, one batch offers it at 500 branches, which gains 50 million matches. Under a limit of
   200 MB in Python, the call is stopped and the handle is closed. No call lists a join's rows or
   saves them, so a caller needs its own record to start again, with the order of the holds.
8. **Refused batches can triple the memory of sparse stock.** In a chain of 500 branches, one has a
   million styles that no other carries, which take 168 MB. Corrections that name those styles at a
   branch of another region are refused, in 1,000 batches, and the join then takes 549 MB. Two more
   such rounds added nothing. The ticket for holds says that sparse stock isn't expected.
