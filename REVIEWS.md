# Reviews

## 2027-01-09, of b5ce3d4

**No bug found.**

### What I tried
All of it was on the built server.

- **Answers.** 625 drawn jobs with ties, one-cent margins, edges of size and age, rulings, renames and restarts, against a model in exact fractions that I wrote from README.md. On 5,000 curves at four spreads, every chance was within 0.0001. The gaps, the trials' best markups and the track record's totals agreed too.
- **Input.** 41 odd names in bodies, paths, queries and cursors. The least and greatest amounts, the years 0 and 9999, and blank, repeated and unknown parameters.
- **Callers.** Each role, a stranger, a removed director across a restart, and a changed password. A repeated rename, with and without an idempotency key. 200 renames that raced with rulings and readers.
- **Size.** 20,000 jobs of 50 rivals, with ASCII, Korean and 199-byte names, and 20,000 jobs of 5,000 types. No report took over 11 seconds. Eight kills during or just after a rename of 20,000 jobs each left it whole or undone.
- **Stored data.** An upgrade of look-alike and blank names that 2ca08f2 saved, a linked folder, a second server on one folder, and a journal cut short. After a clean stop, a cut journal is refused. After a kill it's taken for a torn write, and the server starts with what's left and logs that.
- **Not tried:** moving the server's clock, and filling a request's whole 2 GiB with rulings.

### For the owner to decide
Each of these could hurt a user, though it's documented or could be what you want. The worst are first. Estimates are 100,000.

1. **Should advice say when it doesn't know a rival?** With one past job, of Acme 110,000 and Birch 120,000, `&rival=Acme` advises 9.5%. `&rival=Acmee` advises 19.5% with a chance of 0.5. Both say `results` 1, so nothing shows that the second was taken for a newcomer. A rival's old name is just as unknown after a rename.
2. **Should an unknown query parameter get 400, as an unknown field in a body does?** On that data, `&rival=Birch` advises 19.5%, but `&rivals=Birch` gets 200 with the advice for no named rivals, 9.5%. `/jobs/:id/advice?rival=Acme` is accepted too, though that route takes no `rival`.
3. **Should deleting a second notice bring back the first?** Disqualify Acme's 104,000 on 03-10 for "no bond". Post another disqualification by mistake, dated 07-10, and delete it. The bid then has no rulings and is the price to beat again, and "no bond" is gone. Posting again also can't move a mistyped date later: it gets 200, and keeps the earlier date.
4. **Should a join be reversible, or need confirming?** Rename `Acme Ltd` to `Cole` by mistake, and then `Cole` back to `Acme Ltd`. Cole's own bid is now Acme Ltd's too. The reply gives only a count, so it doesn't say which jobs to correct.
5. **Should a correction made from an old copy be refused?** Rename `Fox` to `Fox plc`, and then mend another price in an opening that still says `Fox`. It gets 200, and splits the record again. A correction that leaves out `our_price` or `expected_rivals` likewise drops them.
6. **Should a repeated ruling overturn an appeal of the same day?** Disqualify and reinstate a bid, both dated 03-10, and send the first request again with no idempotency key. The bid is disqualified again, with a third ruling.
7. **Do Turkish names matter?** README.md says that case is ignored, but `Işık İnşaat` and `IŞIK İNŞAAT` are two rivals, since case goes by Unicode's default rules. A rename joins them until the other spelling is posted again.
8. **Is it enough that a very heavy history is refused?** A rename on a full server with 199-byte names gets 413, and can't be done in parts. With `STET_MEMORY=200M`, 1,400 jobs of five rivals with nine long rulings each made advice and trials get 507. Nothing was lost.
9. **Should very old results still fade?** With just two, from 2003 and 2008, the older counts for a third, where halving each year would make it about 3%. `effective_results` is then 0.00, which is the only warning.
